import shading { Vec2, vec2 }
import ./growth/mix
import ./rules/slide

fn granite() -> World { World(mix.parts_of(:granite), 1) }

test "a melt that's held hot stays melt" {
  var world = granite()
  world.advance(30.0, :hold)
  expect world.magma.rock.grains.is_empty()
}

test "the pointer crystallizes the place that it's held on, and nowhere far off" {
  var world = granite()
  place = vec2(120, 250)
  world.advance(15.0, :hold, jet: Jet { place, is_hot: false })
  rock = world.magma.rock
  expect rock.owner(slide.cell_at(place)) is not none
  expect rock.grains.any(grain => grain.birth.mineral is :quartz)
  expect rock.grains.all(grain => (slide.middle_of_cell(grain.birth.seed) - place).length() < 140)
}

test "the hot jet melts a hole in cold rock, and the cold one doesn't warm it" {
  var world = granite()
  world.advance(30.0, :fast)
  (place, far_off) = (vec2(120, 250), vec2(260, 130))
  world.advance(2.0, :hold, jet: Jet { place, is_hot: false })
  expect world.magma.heat.at(slide.cell_at(place)) == 500

  untouched = world.magma.rock.owner(slide.cell_at(far_off))
  world.advance(9.0, :hold, jet: Jet { place, is_hot: true })
  expect world.magma.rock.owner(slide.cell_at(place)) is none
  expect untouched is not none and world.magma.rock.owner(slide.cell_at(far_off)) == untouched
}

import shading { Vec2, vec2 }
import ./growth/mix
import ./rules/slide

fn granite() -> World { World(mix.parts_of(:granite), 1) }

test "a melt that's held hot stays melt" {
  var world = granite()
  world.advance(30.0, :hold)
  expect world.magma.rock.grains.is_empty()
}

test "the pointer crystallizes the place that it's held on, and nowhere far off" {
  var world = granite()
  place = vec2(120, 250)
  world.advance(15.0, :hold, jet: Jet { place, degrees: furnace.cold_jet_degrees })
  rock = world.magma.rock
  expect rock.owner(slide.cell_at(place)) is not none
  expect rock.grains.any(grain => grain.birth.mineral is :quartz)
  expect rock.grains.all(grain => (slide.middle_of_cell(grain.birth.seed) - place).length() < 140)
}

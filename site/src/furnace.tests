import shading { vec2 }
import ./helpers { chilled, cooled }
import ./rules/slide

data Turn { pace: Pace, x: u8, y: u8, is_hot: Bool?, ticks: u8 }

type Turns = List<Turn> where it.size <= 6

// The claim on a cell's temperature supposes that every parcel's is from 0 to 2,000.
test "no pace or jet takes any parcel outside 500 to 1,300 degrees" (turns: Turns) {
  set_time_limit(120s)
  var warmth = Heat(each(heat.coldest, heat.hottest))
  for turn in turns {
    place = vec2(F32(turn.x), F32(turn.y)) * 1.5
    for _ in 0..turn.ticks {
      apply(edit warmth, turn.pace, turn.is_hot.map(is_hot => Jet { place, is_hot }), 0.05)
      warmth.conduct(0.008)
      expect warmth.degrees.all(degrees => 500 <= degrees <= 1300)
    }
  }
}

test "a melt that's held hot stays melt" {
  world = cooled(:granite, 1, :hold, 30.0)
  expect world.magma.rock.grains.is_empty()
}

test "the pointer crystallizes the place that it's held on, and nowhere far off" {
  place = vec2(120, 250)
  rock = chilled(:granite, 1, 15.0, at: place).magma.rock
  expect rock.owner(slide.cell_at(place)) is not none
  expect rock.grains.any(grain => grain.birth.mineral is :quartz)
  expect rock.grains.all(
    grain => (slide.middle_of_cell(grain.birth.first_cell) - place).length() < 140
  )
}

test "the hot jet melts a hole in cold rock, and the cold one doesn't warm it" {
  var world = cooled(:granite, 1, :fast, 30.0)
  (place, far_off) = (vec2(120, 250), vec2(260, 130))
  world.advance(2.0, :hold, jet: Jet { place, is_hot: false })
  expect world.magma.heat.at(slide.cell_at(place)) == 500

  untouched = world.magma.rock.owner(slide.cell_at(far_off))
  world.advance(9.0, :hold, jet: Jet { place, is_hot: true })
  expect world.magma.rock.owner(slide.cell_at(place)) is none
  expect untouched is not none and world.magma.rock.owner(slide.cell_at(far_off)) == untouched
}

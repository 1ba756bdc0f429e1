import shading { vec2 }
import ../growth/mix { Preset }
import ../helpers { chilled, every_round }
import ../picture/eyepiece { field_radius }
import ../rules/slide { Cell }
import ./round { Round }

fn is_in_picture(cell: Cell, lens: Lens) -> Bool {
  lens.spot_of(slide.middle_of_cell(cell)).length() < field_radius
}

// The tick at which the first of a grain's cells sets inside the ring.
fn entrance(grain: Candidate, lens: Lens, rock: Rock) -> Int {
  rock.cells_of(grain.id)
      .filter(cell => is_in_picture(cell, lens))
      .map(cell => rock.set_at[cell])
      .min()
    else panic("the grain is in the picture")
}

fn expect_older_enters_first(round: Round, rock: Rock) {
  (older, younger) = (round.question.older(), round.question.younger())
  expect is_in_picture(older.birth.first_cell, round.framing.lens)
  expect entrance(older, round.framing.lens, rock) < entrance(younger, round.framing.lens, rock)
}

test "a long grain beside a small one is never asked about with its beginning out of the picture" {
  set_time_limit(4m)
  (preset, random_seed, place, seconds, least_pairs) = each(
    (Preset.granite, 5, vec2(33, 132), 15.0, 100),
    (Preset.gabbro, 8, vec2(324, 85), 15.0, 105),
    (Preset.diorite, 0, vec2(192, 192), 6.0, 75),
  )
  world = chilled(preset, random_seed, seconds, at: place)
  rounds = every_round(world)
  expect rounds.size >= least_pairs
  for round in rounds { expect_older_enters_first(round, world.magma.rock) }
}

test "wherever a mix is cooled, each pair's older grain begins in the picture, and enters it first" {
  set_time_limit(4m)
  (preset, distance) = (each(Preset.all), each(0, 120, 185))
  place = slide.center + shading.direction(F32(Int(preset) + distance)) * F32(distance)
  world = chilled(preset, distance, 9.0, at: place)
  rounds = every_round(world)
  expect not rounds.is_empty()
  for round in rounds { expect_older_enters_first(round, world.magma.rock) }
}

import random
import ../growth/mix
import ../world { World }

test "questions are new, fair between A and B, and pinned on their own grains in view" {
  set_time_limit(120s)
  var world = World(mix.parts_of(:granite), 1), rng = random.new(1), asked = List<Question>()
  expect pick(world.magma.rock, asked, edit rng) is none

  world.advance(90.0, :slow)
  rock = world.magma.rock
  for _ in 0..30 {
    one = pick(rock, asked, edit rng) else panic("a granite has touching grains")
    expect one.a.birth.mineral != one.b.birth.mineral and smaller_size(one, rock) >= 220
    lens = lens_for(one, rock)
    expect (lens.focus - slide.center).length() + slide.radius / lens.zoom < slide.radius + 0.01
    for candidate in [one.a, one.b] {
      pin = pin_for(candidate, rock, lens)
      expect rock.owner(slide.cell_at(pin)) == candidate.id and lens.spot_of(pin).length() < 0.8
    }

    asked.push(one)
  }

  expect Set.of(asked.map(ids)).size == 30
  expect 8 < asked.count(one => one.answer() is :a) < 22
}

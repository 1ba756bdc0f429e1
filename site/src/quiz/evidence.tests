import random
import ../growth/mix
import ../helpers { chilled, melt_all_quartz, open_round, poured, slowly_cooled }
import ../rules/question { Letter }
import ../world { World }

fn lines_of(world: World) -> List<Text> {
  tallies_of(world.quiz.marks, world.magma.rock).map(tally => tally.words())
}

// Each is the minerals of a pair that counted, in the order of their births.
fn plain_lines(orders: [(Mineral, Mineral)]) -> List<Text> {
  var lines = List<Text>()
  for index, upper in Mineral.all {
    for lower in Mineral.all[index + 1..] {
      before = orders.count(order => order == (upper, lower))
      after = orders.count(order => order == (lower, upper))
      if before > 0 or after > 0 {
        lines.push("{upper.label} before {lower.name}: {before}, after: {after}")
      }
    }
  }

  lines
}

test "the evidence has each pair that moved the score, by its true order, and nothing else" {
  set_time_limit(4m)
  preset = each(mix.Preset.granite, mix.Preset.gabbro)
  var world = chilled(preset, 1, 10.0), rng = random.new(1)
  var orders = List<(Mineral, Mineral)>(), practiced = 0
  for _ in 0..140 {
    world.handle(:ask)
    world.handle(:hint)
    expect lines_of(world) == plain_lines(orders)
    if rng.chance(0.2) { continue }

    round = open_round(world.quiz)
    counted = world.quiz.counted
    world.handle(:choose(Letter.all[rng.below(2)]))
    births = [round.question.a.birth, round.question.b.birth].sorted_by(birth => birth.tick)
    if world.quiz.counted > counted { orders.push((births[0].mineral, births[1].mineral)) }
    practiced += Int(round.is_practice)
  }

  expect lines_of(world) == plain_lines(orders)
  expect practiced > 0 and world.quiz.counted < world.quiz.marks.size
  expect orders.any(((early, late)) => early == late)
  expect preset is :gabbro or orders.any(((early, late)) => Int(early) > Int(late))
}

test "the evidence outlasts the torch, but not a new melt" {
  set_time_limit(4m)
  var world = slowly_cooled(:granite)
  while not lines_of(world).any(line => line.contains("quartz")) {
    world.handle(:ask)
    world.handle(:choose(:a))
  }

  lines = lines_of(world)
  world.handle(:close)
  melt_all_quartz(edit world)
  expect lines_of(world) == lines
  expect lines_of(poured(:granite, 1)).is_empty()
}

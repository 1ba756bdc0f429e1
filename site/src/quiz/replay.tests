import ../growth/mix
import ../world { World }

test "a replay shows neither grain, then the answer, and ends with the rock as it is" {
  var world = World(mix.parts_of(:granite), 1)
  world.advance(70.0, :slow)
  made = world.magma.rock
  world.handle(:ask)
  asked = world.quiz.round?.question else panic("a question was asked")
  var replay = Replay(asked, made)
  var appeared = List<Int>()
  expect not made.owners_at(replay.first).any(owner => owner == asked.a.id or owner == asked.b.id)
  while replay.tick() is some(tick) {
    owners = made.owners_at(tick)
    for id in [asked.a.id, asked.b.id] {
      if owners.has(i32(id)) and not appeared.has(id) { appeared.push(id) }
    }

    replay.advance(0.05)
  }

  expect appeared.size == 2 and appeared[0] == asked.candidate(asked.answer()).id
  expect made.owners_at(replay.last) == made.owners
}

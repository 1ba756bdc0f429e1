import shading { vec2 }
import ../furnace { Jet }
import ../helpers { ask, cell_at, cooled, grain_begun_at, poured, slowly_cooled }
import ../page/caption
import ../rules/heat { Heat }
import ../rules/ingredients { Amounts }
import ../rules/question { Pair }
import ../rules/rock { no_grain }
import ../rules/slide

test "a replay shows neither grain, then the answer, and ends with the rock as it is" {
  var world = cooled(:granite, 1, :slow, 70.0)
  rock = world.magma.rock
  asked = ask(edit world).question
  var replay = Replay(asked, rock)
  var appeared = List<Int>()
  expect not rock.owners_at(replay.ticks[0])
    .any(owner => owner == asked.a.id or owner == asked.b.id)
  while replay.tick() is some(tick) {
    owners = rock.owners_at(tick)
    for id in [asked.a.id, asked.b.id] {
      if owners.has(i32(id)) and not appeared.has(id) { appeared.push(id) }
    }

    replay.advance(0.05)
  }

  expect appeared.size == 2 and appeared[0] == asked.candidate(asked.answer()).id
  expect rock.owners_at(replay.ticks[899]) == rock.owners
}

test "the record gives back the slide as it was, apart from what has melted since" {
  set_time_limit(120s)
  var world = poured(:granite, 1), snapshots = List<Rock>()
  for _ in 0..6 {
    world.advance(4.0, :fast)
    snapshots.push(world.magma.rock)
  }

  for then in snapshots { expect world.magma.rock.owners_at(then.tick) == then.owners }

  // Whatever grows in the torch's hole is new, even if it's part of an old grain.
  solid = world.magma.rock
  world.advance(6.0, :hold, jet: Jet { place: slide.center, is_hot: true })
  world.advance(110.0, :slow)
  recalled = world.magma.rock.owners_at(solid.tick)
  for cell, shown in recalled { expect shown == solid.owners[cell] or shown == no_grain }
  (hole, far_off) = (slide.cell_at(slide.center), slide.cell_at(vec2(60, 192)))
  expect solid.owners[hole] != no_grain and world.magma.rock.owners[hole] != no_grain
  expect recalled[hole] == no_grain
  expect recalled[far_off] == solid.owners[far_off] and recalled[far_off] != no_grain
}

test "a replay only runs forward, and gives the two grains seven of its nine seconds" {
  // This is a record with no waits, in which the two grains begin at 113 and 180.
  var replay = Replay { ticks: schedule(113, 180, 240, 1036) }
  var ticks = List<Int?>()
  for _ in 0..=9 {
    ticks.push(replay.tick())
    replay.advance(1.0)
  }

  expect ticks[..9].filter_map(tick => tick) == [100, 120, 140, 160, 180, 200, 220, 240, 640]
  expect ticks[9] is none
}

test "a granite's first replay shows these times, second by second, and then is over" {
  set_time_limit(2m)
  var world = slowly_cooled(:granite), times = List<Text>()
  world.handle(:ask)
  world.handle(:choose(:a))
  for _ in 0..9 {
    times.push(caption.seconds_of(world.flashback() else panic("the replay is playing")))
    world.advance(1.0, :slow)
  }

  expect times == ["25.95", "33.10", "40.25", "47.40", "54.50", "61.60", "68.70", "75.85", "86.45"]
  expect world.flashback() is none
}

const frames_a_second = 60

// The tick that's showing in each frame.
fn frames_of(asked: Question, rock: Rock) -> List<Int> {
  var replay = Replay(asked, rock), frames = List<Int>()
  while replay.tick() is some(tick) {
    frames.push(tick)
    replay.advance(1.0 / F64(frames_a_second))
  }

  frames
}

fn frames_between_beginnings(asked: Question, frames: [Int]) -> Int {
  frames.count(tick => asked.older().birth.tick <= tick < asked.younger().birth.tick)
}

// A granite's hornblende from 13.30 s, and the plagioclase from 28.65 s that touches it.
fn hornblende_and_plagioclase(rock: Rock) -> Question {
  pair = (grain_begun_at(286, 213, rock), grain_begun_at(268, 207, rock))
  for cell in 0..slide.cell_count {
    if question.ask(rock, cell, :right) is some(one) and one.pair() == pair {
      expect (one.older().birth.tick, one.younger().birth.tick) == (266, 573)
      return one
    }
  }

  panic("the two touch")
}

test "a replay passes quickly over ten minutes on Hold, and takes its time over the order" {
  set_time_limit(4m)
  var world = cooled(:granite, 1, :slow, 35.0)
  world.advance(600.0, :hold)
  world.advance(105.0, :slow)
  rock = world.magma.rock
  asked = hornblende_and_plagioclase(rock)
  frames = frames_of(asked, rock)
  expect frames_between_beginnings(asked, frames) >= frames_a_second / 2

  // That's from 59.35 s to 643.95 s.
  expect not rock.set_at.any(tick => 1187 < tick < 12_879)
  expect frames.count(tick => 1187 <= tick < 12_879) < frames_a_second / 2
  expect 0 <= frames.size - 9 * frames_a_second <= 1
}

test "every replay on a granite has half a second between the beginnings, even after the torch" {
  set_time_limit(4m)
  is_torched = each(true, false)
  var world = cooled(:granite, 1, :slow, if is_torched { 600.0 } else { 140.0 })
  if is_torched {
    world.advance(2.0, :slow, jet: Jet {
      place: slide.middle_of_cell(cell_at(192, 192)),
      is_hot: true,
    })

    world.advance(140.0, :slow)
  }

  rock = world.magma.rock
  var questions = Map<Pair, Question>()
  for cell in 0..slide.cell_count {
    for side in [slide.Side.right, :below] {
      if question.ask(rock, cell, side) is some(one) and one.smaller_size(rock) > 15 {
        questions[one.pair()] = one
      }
    }
  }

  expect questions.has(hornblende_and_plagioclase(rock).pair()) and questions.size > 900
  for _, asked in questions {
    expect frames_between_beginnings(asked, frames_of(asked, rock)) >= frames_a_second / 2
  }
}

// A cell sets this many ticks after the one before it, in one of three rows of quartz.
data Setting { wait: Int where 0 <= it <= 3000, row: Int where 0 <= it < 3 }

type Record = List<Setting> where it.size <= 30

// The first two rows are the question's grains, and the second begins `lead` ticks after the first.
// With `has_stray`, a fourth row grows in the middle of each wait, and melts in the end.
fn rock_of(start: Int, lead: Int, record: [Setting], has_stray: Bool) -> Rock {
  var rock = Rock(Amounts { silica: 2000 }), stray = List<slide.Cell>()
  var grown = [0; 4], ids = [0; 4]
  for Setting { wait, row } in [Setting { wait: start, row: 0 }, Setting { wait: lead, row: 1 }]
      + record {
    for tick in 0..wait {
      rock.advance_clock()
      if has_stray and tick == wait / 2 { stray.push(set_next(3, edit grown, edit ids, edit rock)) }
    }

    _ = set_next(row, edit grown, edit ids, edit rock)
  }

  for cell in stray { expect rock.melt(cell, Heat(800)) }
  rock
}

fn set_next(row: Int, edit grown: [Int; 4], edit ids: [Int; 4], edit rock: Rock) -> slide.Cell {
  cell = cell_at(192 + grown[row], 192 + row)
  if grown[row] == 0 {
    ids[row] = rock.grains.size
    expect rock.start(:quartz, cell, Heat(700))
  } else {
    expect rock.grow(ids[row], cell, Heat(700))
  }

  grown[row] += 1
  cell
}

fn first_two_rows(rock: Rock) -> Question {
  question.ask(rock, cell_at(192, 192), :below) else panic("the two touch")
}

type Wait = Int where 1 <= it <= 3000

test "whatever the record, a replay runs forward, and gives the older grain half a second alone" (
  start: Wait,
  lead: Wait,
  record: Record,
) {
  rock = rock_of(start, lead, record, false)
  asked = first_two_rows(rock)
  frames = frames_of(asked, rock)
  expect frames.is_sorted() and 0 <= frames[0] < start and frames[frames.size - 1] <= rock.tick
  expect frames_between_beginnings(asked, frames) >= frames_a_second / 2
  expect 0 <= frames.size - 9 * frames_a_second <= 1
}

// How many cells are showing in each frame.
fn growth_of(rock: Rock) -> List<Int> {
  ticks = rock.grains.flat_map(grain => {
    List.filled_by(grain.size, step => rock.set_at[grain.birth.first_cell + step])
  })

  frames_of(first_two_rows(rock), rock).map(frame => ticks.count(tick => tick <= frame))
}

test "a replay is the same as if no wait had passed a second, and nothing had grown and melted" (
  start: Wait,
  lead: Wait,
  record: Record,
  has_stray: Bool,
) {
  brief = record.map(setting => Setting { ..setting, wait: min(setting.wait, 20) })
  expect growth_of(rock_of(start, lead, record, has_stray))
    == growth_of(rock_of(min(start, 20), min(lead, 20), brief, false))
}

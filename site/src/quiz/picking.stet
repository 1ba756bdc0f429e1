// Chooses a question that's worth asking, and how to show it.
import math { pi, tau }
import random { Rng }
import shading { Vec2 }
import ../picture/eyepiece { Lens }
import ../rules/question { Candidate, Question }
import ../rules/rock { Rock }
import ../rules/slide { Cell, Side }

// In cells, a grain that's too small to see, and one that's as large as anyone needs.
const speck = 15
const ample = 220

// In cells from the middle of the slide. The ring would hide what's beyond the first, and may cut
// off two grains that touch beyond the second.
const visible: F32 = slide.radius - 5
const central: F32 = slide.radius * 0.8

// Steps of this size visit every cell once, in a scattered order.
const stride = 91_129

pub fn pick(rock: Rock, asked: [Question], edit rng: Rng) -> Question? {
  claim if result is some(picked) { is_fair(picked, rock) }

  var found = List<Question>()
  beginnings = beginnings_of(rock)
  first = rng.below(slide.cell_count)
  for turn in 0..slide.cell_count {
    invariant every each in found { is_fair(each, rock) }

    cell = (first + turn * stride) % slide.cell_count
    if from_middle(cell) > visible { continue }

    // Each contact is met from both of its sides, so the answer is as often A as B.
    for side in Side.all {
      if slide.neighbor(cell, side) is some(other) and rock.owners[other] == rock.owners[cell] {
        continue
      }

      if question.ask(rock, cell, side) is some(one)
          and is_worth_asking(one, rock)
          and older_leads(one, beginnings) {
        found.push(one)
      }
    }
  }

  found.max_by(one => merit(one, rock, asked))
}

fn from_middle(cell: Cell) -> F32 { (slide.middle_of_cell(cell) - slide.center).length() }

// A replay leaves out what has melted, so without its seed the older grain might appear second.
fn is_worth_asking(one: Question, rock: Rock) -> Bool {
  older = one.candidate(one.answer())
  smaller_size(one, rock) > speck
    and rock.owners[older.birth.seed] == older.id
    and rock.set_at[older.birth.seed] == older.birth.tick
}

// For each grain, the ticks at which its cells set, in order, until it was more than a speck.
fn beginnings_of(rock: Rock) -> List<List<Int>> {
  var beginnings = List.filled(rock.grains.size, List<Int>())
  for cell in 0..slide.cell_count {
    if rock.owner(cell) is some(id) { beginnings[id].push(rock.set_at[cell]) }
  }

  for edit ticks in beginnings {
    ticks.sort()
    ticks.truncate(speck + 1)
  }

  beginnings
}

// The replay would seem to show the younger grain first if the older one began behind the ring, or
// if it stalled or melted back, since a seed is too small to draw.
fn older_leads(one: Question, beginnings: [List<Int>]) -> Bool {
  if from_middle(one.candidate(one.answer()).birth.seed) > visible { return false }
  (older, younger) = ids(one)
  for index in 0..=speck {
    if beginnings[older][index] > beginnings[younger][index] { return false }
  }

  true
}

pub spec fn is_fair(one: Question, rock: Rock) -> Bool {
  one.is_about(rock) and is_worth_asking(one, rock)
}

// A student never sees a replay that contradicts the answer. From the tick at which the older grain
// began, it shows, and the other doesn't show until later.
pub proof fn replay_agrees(one: Question, rock: Rock, tick: Int) {
  require is_fair(one, rock)

  older = one.candidate(one.answer())
  younger = if one.answer() is :a { one.b } else { one.a }
  claim if tick >= older.birth.tick { rock.owners_at(tick).any(shown => shown == older.id) }
  claim if tick <= older.birth.tick { rock.owners_at(tick).all(shown => shown != younger.id) }
}

// The best question is a new one, in full view, about large grains of two different minerals.
fn merit(one: Question, rock: Rock, asked: [Question]) -> (Bool, Bool, Bool, Int) {
  (
    not asked.any(earlier => ids(earlier) == ids(one)),
    from_middle(one.a.cell) <= central,
    one.a.birth.mineral != one.b.birth.mineral,
    min(smaller_size(one, rock), ample),
  )
}

// The history is in order of time, so the older grain comes first.
fn ids(one: Question) -> (Int, Int) { (min(one.a.id, one.b.id), max(one.a.id, one.b.id)) }

fn smaller_size(one: Question, rock: Rock) -> Int {
  min(rock.grains[one.a.id].size, rock.grains[one.b.id].size)
}

pub fn cells_of(candidate: Candidate, rock: Rock) -> List<Cell> {
  claim every cell: Cell { result.has(cell) == (rock.owners[cell] == candidate.id) }

  var cells = List<Cell>()
  for cell in 0..slide.cell_count {
    if rock.owners[cell] == candidate.id { cells.push(cell) }
  }

  cells
}

// The most that a letter covers, as a distance in the eyepiece. examiner.css keeps it to this.
const letter_radius: F32 = 0.08

// Closes in on where the two grains touch, far enough that a letter hides at most half of either.
pub fn lens_for(one: Question, rock: Rock) -> Lens {
  contact = slide.middle_of_cell(one.a.cell)
  var farthest: F32 = 1
  for cell in cells_of(one.a, rock) + cells_of(one.b, rock) {
    farthest = max(farthest, (slide.middle_of_cell(cell) - contact).length())
  }

  fitting = slide.radius / (farthest + 6)
  legible =
    letter_radius * Lens {}.cells_per_unit() / (F32(smaller_size(one, rock)) / 2 / pi).sqrt()
  Lens.near(contact, max(max(fitting, legible), 2))
}

// Closes in further if the two letters would touch.
pub fn parting(lens: Lens, pins: [Vec2; 2]) -> Lens {
  crowding = 2.2 * letter_radius / (lens.spot_of(pins[0]) - lens.spot_of(pins[1])).length()
  if crowding <= 1 { lens } else { Lens.near(pins[0].mix(pins[1], 0.5), lens.zoom * crowding) }
}

// A place for a grain's letter that's well inside it, and otherwise near the contact.
pub fn pin_for(candidate: Candidate, rock: Rock, lens: Lens) -> Vec2 {
  claim if rock.owners[candidate.cell] == candidate.id {
    rock.owners[slide.cell_at(result)] == candidate.id
  }

  contact = slide.middle_of_cell(candidate.cell)
  in_view = cells_of(candidate, rock)
    .map(slide.middle_of_cell)
    .filter(place => lens.spot_of(place).length() < 0.8)
  in_view.max_by(place => F32(clearance(place, rock)) - (place - contact).length() * 0.05)
    else contact
}

fn clearance(place: Vec2, rock: Rock) -> Int {
  owner = rock.owner(slide.cell_at(place))
  for distance in 1..8 {
    for heading in 0..8 {
      probe = place + shading.direction(F32(heading) * tau / 8) * F32(distance)
      if rock.owner(slide.cell_at(probe)) != owner { return distance }
    }
  }

  8
}

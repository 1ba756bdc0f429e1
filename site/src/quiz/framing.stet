// How a question is shown: where the lens looks, and where the two letters go.
import math { pi }
import shading { Vec2 }
import ../picture/eyepiece { Lens, field_radius }
import ../rules/question { Candidate, Letter, Question }
import ../rules/rock { Rock }
import ../rules/slide { Cell, Side }
import ./clues { Clue }
import ./sight { headings, is_drawn_around, is_drawn_at, is_meeting }
import ./survey { Survey }

// `pins` has the places for the letters A and B, and `choice` is the student's answer. It's
// practice if the pair had been answered before this round opened, and `clue` is what the shapes
// said then.
pub data Round {
  question: Question,
  lens: Lens,
  pins: [Vec2; 2],
  clue: Clue? = none,
  is_practice: Bool = false,
  is_hinted: Bool = false,
  choice: Letter? = none,
}

// Any other question is a guess.
pub fn Round.is_fair(self) -> Bool {
  claim result
    == (@clue is some(clue)
      and @question.candidate(clue.grain).birth.tick
        < @question.candidate(clue.grain.other()).birth.tick)

  @clue?.grain == @question.answer()
}

pub fn Round.offers_hint(self) -> Bool { @is_fair() and @choice is none }

// The place where the older grain began is inside the ring, and each letter is on its own grain,
// both in the rock and in the picture. The two are seen to meet.
pub spec fn Round.is_framed(self, survey: Survey) -> Bool {
  @lens.spot_of(slide.middle_of_cell(@question.older().birth.first_cell)).length() < field_radius
    and (any place: Vec2 {
      is_meeting(place, @question, survey) and is_in_view(place, @lens, @pins)
    })
    and every letter: Letter {
      survey.rock.owners[slide.cell_at(@pins[Int(letter)])] == @question.candidate(letter).id
        and is_drawn_at(@pins[Int(letter)], @question.candidate(letter), survey)
    }
}

// This is none if the two wouldn't be seen to meet, if a letter has no place, or if the replay
// wouldn't show the older grain first. A wider lens would leave the letters no room, and one that
// turned toward the older grain would hint at the answer.
pub fn frame(one: Question, survey: Survey) -> Round? {
  proved require one.is_about(survey.rock)
  claim if result is some(round) {
    round.question == one
      and round.choice is none
      and not round.is_hinted
      and round.is_framed(survey)
  }

  // Placing the letters is slow, so the rest is tried before that.
  lens = lens_for(one, survey)
  if not shows_older_first(one, survey, lens, []) { return none }
  meeting = try sight.meeting_of(one, survey)
  pins = [try pin_for(one.a, survey, lens, meeting), try pin_for(one.b, survey, lens, meeting)]
  parted = parting(lens, pins)
  if not shows_older_first(one, survey, parted, pins) { return none }
  if not is_in_view(meeting, parted, pins) { return none }
  Round { question: one, lens: parted, pins }
}

// A grain can first be drawn when it has two cells. By the time that the younger one has, three of
// the older one's have to be clear of the ring, the letters and any earlier grain.
fn shows_older_first(one: Question, survey: Survey, lens: Lens, pins: [Vec2]) -> Bool {
  if not is_in_view(slide.middle_of_cell(one.older().birth.first_cell), lens, []) { return false }
  drawn_at = survey.ticks_of(one.younger())[1]
  showing = survey.cells[one.older().id].count(cell => {
    survey.rock.set_at[cell] <= drawn_at
      and is_in_view(slide.middle_of_cell(cell), lens, pins)
      and not is_crowded(cell, drawn_at, survey.rock)
  })

  showing >= 3
}

// Where two grains meet, the earlier one may be drawn over the other's outermost cells.
fn is_crowded(cell: Cell, tick: Int, rock: Rock) -> Bool {
  Side.all.any(side => {
    slide.neighbor(cell, side) is some(other)
      and rock.owner(other) is some(id)
      and id < rock.owners[cell]
      and rock.set_at[other] <= tick
  })
}

// The ring and the letters each have a dark edge about this wide, as a distance in the eyepiece.
const shadow: F32 = 0.02

fn is_in_view(place: Vec2, lens: Lens, pins: [Vec2]) -> Bool {
  spot = lens.spot_of(place)
  spot.length() < field_radius - shadow
    and pins.all(pin => (lens.spot_of(pin) - spot).length() > letter_radius + shadow)
}

// The most that a letter covers, as a distance in the eyepiece. examiner.css keeps it to this.
const letter_radius: F32 = 0.08

// Closes in on where the two grains touch, far enough that a letter hides at most half of either.
fn lens_for(one: Question, survey: Survey) -> Lens {
  contact = slide.middle_of_cell(one.a.cell)
  var farthest: F32 = 1
  for cell in survey.cells[one.a.id] + survey.cells[one.b.id] {
    farthest = max(farthest, (slide.middle_of_cell(cell) - contact).length())
  }

  fitting = slide.radius / (farthest + 6)
  legible =
    letter_radius * Lens {}.cells_per_unit() / (F32(one.smaller_size(survey.rock)) / 2 / pi).sqrt()
  Lens.near(contact, max(max(fitting, legible), 2))
}

// Closes in further if the two letters would touch.
fn parting(lens: Lens, pins: [Vec2; 2]) -> Lens {
  crowding = 2.2 * letter_radius / (lens.spot_of(pins[0]) - lens.spot_of(pins[1])).length()
  if crowding <= 1 { lens } else { Lens.near(pins[0].mix(pins[1], 0.5), lens.zoom * crowding) }
}

// A letter's middle is this far inside its drawn grain, as a distance in the eyepiece. That's about
// a pixel on a small phone.
const letter_margin: F32 = 0.008

// The best place for a grain's letter leaves the meeting showing, keeps off the ring, is well
// inside the grain, and is near the contact, in that order. A thin grain may have no place at all,
// if an older one is drawn over its cells.
fn pin_for(candidate: Candidate, survey: Survey, lens: Lens, meeting: Vec2) -> Vec2? {
  claim if result is some(pin) {
    survey.rock.owners[slide.cell_at(pin)] == candidate.id and is_drawn_at(pin, candidate, survey)
  }

  contact = slide.middle_of_cell(candidate.cell)
  margin = letter_margin * lens.cells_per_unit()
  var best: Vec2? = none, best_merit: (Bool, F32, F32) = (false, 0, 0)
  for cell in survey.cells[candidate.id] {
    place = slide.middle_of_cell(cell)
    if not is_in_view(place, lens, []) { continue }
    merit = (
      is_in_view(meeting, lens, [place]),
      -max(lens.spot_of(place).length(), 0.8),
      F32(clearance(place, survey.rock)) - (place - contact).length() * 0.05,
    )

    // Asking the picture is slow, so that's left for a place that would be the best yet.
    if (best is none or merit > best_merit) and is_drawn_around(place, margin, candidate, survey) {
      best = place
      best_merit = merit
    }
  }

  best
}

fn clearance(place: Vec2, rock: Rock) -> Int {
  owner = rock.owner(slide.cell_at(place))
  for distance in 1..8 {
    for heading in headings {
      probe = place + heading * F32(distance)
      if rock.owner(slide.cell_at(probe)) != owner { return distance }
    }
  }

  8
}

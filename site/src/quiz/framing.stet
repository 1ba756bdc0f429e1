// How a question is shown: where the lens looks, and where the two letters go.
import math { pi, tau }
import shading { Vec2 }
import ../picture/eyepiece { Lens, field_radius }
import ../rules/question { Candidate, Letter, Question }
import ../rules/rock { Rock }
import ../rules/slide { Cell }

// `pins` has the places for the letters A and B, and `choice` is the student's answer.
pub data Round { question: Question, lens: Lens, pins: [Vec2; 2], choice: Letter? = none }

// The place where the older grain began is inside the ring, and each letter is on its own grain.
pub spec fn Round.is_framed(self, rock: Rock) -> Bool {
  @lens.spot_of(slide.middle_of_cell(@question.older().birth.seed)).length() < field_radius
    and every letter: Letter {
      rock.owners[slide.cell_at(@pins[Int(letter)])] == @question.candidate(letter).id
    }
}

pub fn frame(one: Question, rock: Rock) -> Round {
  proved require one.is_about(rock)
  claim result.question == one and result.choice is none and result.is_framed(rock)

  lens = lens_for(one, rock)
  pins = [pin_for(one.a, rock, lens), pin_for(one.b, rock, lens)]
  Round { question: one, lens: parting(lens, pins), pins }
}

pub fn cells_of(candidate: Candidate, rock: Rock) -> List<Cell> {
  claim every cell: Cell { result.has(cell) == (rock.owners[cell] == candidate.id) }

  var cells = List<Cell>()
  for cell in 0..slide.cell_count {
    if rock.owners[cell] == candidate.id { cells.push(cell) }
  }

  cells
}

// The most that a letter covers, as a distance in the eyepiece. examiner.css keeps it to this.
const letter_radius: F32 = 0.08

// Closes in on where the two grains touch, far enough that a letter hides at most half of either.
fn lens_for(one: Question, rock: Rock) -> Lens {
  contact = slide.middle_of_cell(one.a.cell)
  var farthest: F32 = 1
  for cell in cells_of(one.a, rock) + cells_of(one.b, rock) {
    farthest = max(farthest, (slide.middle_of_cell(cell) - contact).length())
  }

  fitting = slide.radius / (farthest + 6)
  legible = letter_radius * Lens {}.cells_per_unit() / (F32(one.smaller_size(rock)) / 2 / pi).sqrt()
  Lens.near(contact, max(max(fitting, legible), 2))
}

// Closes in further if the two letters would touch.
fn parting(lens: Lens, pins: [Vec2; 2]) -> Lens {
  crowding = 2.2 * letter_radius / (lens.spot_of(pins[0]) - lens.spot_of(pins[1])).length()
  if crowding <= 1 { lens } else { Lens.near(pins[0].mix(pins[1], 0.5), lens.zoom * crowding) }
}

// A place for a grain's letter that's well inside it, and otherwise near the contact.
fn pin_for(candidate: Candidate, rock: Rock, lens: Lens) -> Vec2 {
  claim if rock.owners[candidate.cell] == candidate.id {
    rock.owners[slide.cell_at(result)] == candidate.id
  }

  contact = slide.middle_of_cell(candidate.cell)
  in_view = cells_of(candidate, rock)
    .map(slide.middle_of_cell)
    .filter(place => lens.spot_of(place).length() < 0.8)
  in_view.max_by(place => F32(clearance(place, rock)) - (place - contact).length() * 0.05)
    else contact
}

fn clearance(place: Vec2, rock: Rock) -> Int {
  owner = rock.owner(slide.cell_at(place))
  for distance in 1..8 {
    for heading in 0..8 {
      probe = place + shading.direction(F32(heading) * tau / 8) * F32(distance)
      if rock.owner(slide.cell_at(probe)) != owner { return distance }
    }
  }

  8
}

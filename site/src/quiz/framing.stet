// How a question is shown: where the lens looks, and where the two letters go.
import math { pi }
import shading { Vec2 }
import ../picture/eyepiece { Lens, field_radius }
import ../rules/question { Candidate, Question }
import ../rules/rock { Rock }
import ../rules/slide
import ./sight { headings, is_drawn_around, is_drawn_at }
import ./survey { Survey }

// `pins` has the places for the letters A and B.
pub data Framing { lens: Lens, pins: [Vec2; 2] }

// The most that a letter covers, as a distance in the eyepiece. examiner.css keeps it to this.
const letter_radius: F32 = 0.08

// The ring and the letters each have a dark edge about this wide, as a distance in the eyepiece.
const shadow: F32 = 0.02

// Whether a place is clear of the ring and of both letters.
pub fn Framing.shows(self, place: Vec2) -> Bool {
  is_inside_ring(place, @lens) and @pins.all(pin => is_clear_of_letter(place, pin, @lens))
}

pub fn is_inside_ring(place: Vec2, lens: Lens) -> Bool {
  lens.spot_of(place).length() < field_radius - shadow
}

fn is_clear_of_letter(place: Vec2, pin: Vec2, lens: Lens) -> Bool {
  (lens.spot_of(pin) - lens.spot_of(place)).length() > letter_radius + shadow
}

// A lens that fits both grains leaves this many cells more, so that the ring doesn't crowd them.
const surround: F32 = 6

// Even the largest grains are magnified, which sets a question apart from the whole slide.
const least_zoom: F32 = 2

// Closes in on where the two grains touch, far enough that a letter hides at most half of either.
pub fn lens_for(one: Question, survey: Survey) -> Lens {
  contact = slide.middle_of_cell(one.a.cell)
  var farthest: F32 = 1
  for cell in survey.cells[one.a.id] + survey.cells[one.b.id] {
    farthest = max(farthest, (slide.middle_of_cell(cell) - contact).length())
  }

  fitting = slide.radius / (farthest + surround)
  legible =
    letter_radius * Lens {}.cells_per_unit() / (F32(one.smaller_size(survey.rock)) / 2 / pi).sqrt()
  Lens.near(contact, max(max(fitting, legible), least_zoom))
}

// `meeting` is where the two grains are drawn meeting. This is none if either letter has no place.
pub fn place_letters(one: Question, survey: Survey, lens: Lens, meeting: Vec2) -> Framing? {
  pins = [try pin_for(one.a, survey, lens, meeting), try pin_for(one.b, survey, lens, meeting)]
  Framing { lens: parting(lens, pins), pins }
}

// The letters' middles are at least this far apart, which leaves a tenth of a letter between them.
const letter_spacing: F32 = 2.2 * letter_radius

// Closes in further if the two letters would touch.
fn parting(lens: Lens, pins: [Vec2; 2]) -> Lens {
  crowding = letter_spacing / (lens.spot_of(pins[0]) - lens.spot_of(pins[1])).length()
  if crowding <= 1 { lens } else { Lens.near(pins[0].mix(pins[1], 0.5), lens.zoom * crowding) }
}

// A letter's middle is this far inside its drawn grain, as a distance in the eyepiece. That's about
// a pixel on a small phone.
const letter_margin: F32 = 0.008

// Within this distance of the eyepiece's middle, all of a letter and its shadow are inside the
// ring. So no place there is better than another for being farther in.
const well_inside: F32 = 0.8

// A letter moves a cell deeper into its grain only if that's under twenty cells farther from the
// contact, so it stays near where the student is looking.
const cost_of_distance: F32 = 0.05

// A place that's this many cells inside its grain is deep enough. Looking farther would be slow,
// and would draw a large grain's letter away from the contact.
const deep_enough = 8

// How good a place is for a letter. These are compared field by field, and the highest is the best.
// `inwardness` falls as the letter nears the ring. `depth` is how many cells it is inside its
// grain, less a little for its distance from the contact.
data Suitability { leaves_meeting_showing: Bool, inwardness: F32, depth: F32 }
Suitability is Ordered

data RatedPlace { place: Vec2, suitability: Suitability }

// The most suitable place for a grain's letter. A thin grain may have no place at all, if an older
// one is drawn over its cells.
fn pin_for(candidate: Candidate, survey: Survey, lens: Lens, meeting: Vec2) -> Vec2? {
  claim if result is some(pin) {
    survey.rock.owners[slide.cell_at(pin)] == candidate.id and is_drawn_at(pin, candidate, survey)
  }

  contact = slide.middle_of_cell(candidate.cell)
  margin = letter_margin * lens.cells_per_unit()
  var best: RatedPlace? = none
  for cell in survey.cells[candidate.id] {
    place = slide.middle_of_cell(cell)
    if not is_inside_ring(place, lens) { continue }
    suitability = Suitability {
      leaves_meeting_showing: is_inside_ring(meeting, lens)
        and is_clear_of_letter(meeting, place, lens),
      inwardness: -max(lens.spot_of(place).length(), well_inside),
      depth: F32(clearance(place, survey.rock)) - (place - contact).length() * cost_of_distance,
    }

    // Asking the picture is slow, so that's left for a place that would be the best yet.
    if best is some(held) and suitability <= held.suitability { continue }
    if is_drawn_around(place, margin, candidate, survey) {
      best = RatedPlace { place, suitability }
    }
  }

  best?.place
}

// About how many cells a place is from anything but its own grain.
fn clearance(place: Vec2, rock: Rock) -> Int {
  owner = rock.owner(slide.cell_at(place))
  for distance in 1..deep_enough {
    for heading in headings {
      probe = place + heading * F32(distance)
      if rock.owner(slide.cell_at(probe)) != owner { return distance }
    }
  }

  deep_enough
}

// What the picture shows of a question's grains. A drawn boundary can be a cell from the true one,
// so this asks the shader's own function.
import math { tau }
import shading { Vec2, direction, vec2 }
import ../picture/outlines
import ../rules/question { Candidate, Question }
import ../rules/slide
import ./survey { Survey }

pub const headings: List<Vec2> = List.filled_by(8, eighth => direction(F32(eighth) * tau / 8))

pub fn is_drawn_at(place: Vec2, grain: Candidate, survey: Survey) -> Bool {
  outlines.find(place, survey.rock.owners, survey.looks).owner == grain.id
}

// `margin` is in cells.
pub fn is_drawn_around(place: Vec2, margin: F32, grain: Candidate, survey: Survey) -> Bool {
  is_drawn_at(place, grain, survey)
    and headings.all(heading => is_drawn_at(place + heading * margin, grain, survey))
}

// A gap of this many cells would be lost in the dark line that's drawn at every boundary.
const hair: F32 = 0.01

// Whether B is drawn at a place, and A right beside it.
pub fn is_meeting(place: Vec2, one: Question, survey: Survey) -> Bool {
  is_drawn_at(place, one.b, survey)
    and headings.any(heading => is_drawn_at(place + heading * hair, one.a, survey))
}

// Where to cross a contact, in eighths of a cell along it: up to a cell each way, nearest first.
const offsets: List<Int> =
  List.filled_by(17, index => index - 8).sorted_by(eighths => eighths.abs())

// A place near the question's contact where the two are drawn meeting. They have to meet a quarter
// of a cell farther along too, since a corner that just grazes a face doesn't look like a contact.
pub fn meeting_of(one: Question, survey: Survey) -> Vec2? {
  claim if result is some(place) { is_meeting(place, one, survey) }

  (from, to) = (slide.middle_of_cell(one.a.cell), slide.middle_of_cell(one.b.cell))
  (edge, across) = (from.mix(to, 0.5), to - from)
  along = vec2(across.y, across.x)
  for eighths in offsets {
    start = edge + along * F32(eighths) / 8
    place = crossing(start, across, one, survey) else continue
    if crossing(start + along / 4, across, one, survey) is not none { return place }
  }

  none
}

// Where a line enters B within two cells of `middle`, if it comes straight from A.
fn crossing(middle: Vec2, way: Vec2, one: Question, survey: Survey) -> Vec2? {
  // Asking the picture is slow, so this first strides along the line by quarters of a cell.
  line = List.filled_by(17, quarter => middle + way * F32(quarter - 8) / 4)
  var place = try line.first_where(point => is_drawn_at(point, one.b, survey))

  // B's edge is within the last stride. Each halving keeps the half that it's in, and five of them
  // leave 1/128 of a cell, which is less than a `hair`.
  for parts in [8, 16, 32, 64, 128] {
    nearer = place - way / F32(parts)
    if is_drawn_at(nearer, one.b, survey) { place = nearer }
  }

  if is_meeting(place, one, survey) { place } else { none }
}

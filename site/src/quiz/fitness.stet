// Whether a pair is fit to ask about. Both grains have to be plain to see, and the replay has to
// show the older one first. README.md lists the conditions under "Which questions are asked".
//
// They come in three stages, each slower than the last and so tried on fewer contacts:
// `is_worth_asking` takes a glance at the two grains, `older_leads` reads their whole record, and
// `frame` asks the picture.
import shading { Vec2 }
import ../picture/eyepiece { Lens, field_radius }
import ../rules/question { Letter, Question }
import ../rules/rock { Rock }
import ../rules/slide { Cell, Side }
import ./framing { Framing, is_inside_ring }
import ./sight { is_drawn_at, is_meeting }
import ./survey { Survey }

// A grain of this many cells is too small to see.
const speck = 15

// In cells from the middle of the slide. The ring would hide what's beyond this.
const visible: F32 = slide.radius - 5

// A grain can first be drawn when it has this many cells.
const least_drawn = 2

// By the time that the younger grain can be drawn, this many of the older's cells have to show.
const least_head_start = 3

pub fn is_behind_ring(cell: Cell) -> Bool { slide.distance_from_center(cell) > visible }

// A replay leaves out what has melted, so without its first cell the older grain might appear
// second.
pub fn is_worth_asking(one: Question, rock: Rock) -> Bool {
  older = one.older()
  one.smaller_size(rock) > speck
    and rock.owners[older.birth.first_cell] == older.id
    and rock.set_at[older.birth.first_cell] == older.birth.tick
}

// The replay would seem to show the younger grain first if the older one began behind the ring, or
// if it stalled or melted back while it was still a speck.
pub fn older_leads(one: Question, survey: Survey) -> Bool {
  if is_behind_ring(one.older().birth.first_cell) { return false }
  (older, younger) = (survey.ticks_of(one.older()), survey.ticks_of(one.younger()))
  for index in 0..=speck {
    if older[index] > younger[index] { return false }
  }

  true
}

// This is none if the replay wouldn't show the older grain first, if the two wouldn't be seen to
// meet, or if a letter has no place. The lens isn't moved to mend those. A wider one would leave
// the letters no room, and one that turned toward the older grain would hint at the answer.
pub fn frame(one: Question, survey: Survey) -> Framing? {
  proved require one.is_about(survey.rock)
  claim if result is some(framed) { is_framed(one, framed, survey) }

  // Placing the letters is slow, so the ring is tried before that.
  lens = framing.lens_for(one, survey)
  beginning = slide.middle_of_cell(one.older().birth.first_cell)
  if not is_inside_ring(beginning, lens) { return none }
  head_start = head_start_of(one, survey)
  if head_start.count(place => is_inside_ring(place, lens)) < least_head_start { return none }

  meeting = try sight.meeting_of(one, survey)
  framed = try framing.place_letters(one, survey, lens, meeting)

  // The letters now cover part of the picture, and the lens may have closed in to part them.
  if not is_inside_ring(beginning, framed.lens) { return none }
  if head_start.count(place => framed.shows(place)) < least_head_start { return none }
  if not framed.shows(meeting) { return none }
  framed
}

// The middles of the cells that the older grain has to show, when the younger can first be drawn.
fn head_start_of(one: Question, survey: Survey) -> List<Vec2> {
  tick = survey.ticks_of(one.younger())[least_drawn - 1]
  survey.cells[one.older().id]
    .filter(cell => survey.rock.set_at[cell] <= tick and not is_crowded(cell, tick, survey.rock))
    .map(slide.middle_of_cell)
}

// Where two grains meet, the earlier one may be drawn over the other's outermost cells.
fn is_crowded(cell: Cell, tick: Int, rock: Rock) -> Bool {
  Side.all.any(side => {
    slide.neighbor(cell, side) is some(other)
      and rock.owner(other) is some(id)
      and id < rock.owners[cell]
      and rock.set_at[other] <= tick
  })
}

// The place where the older grain began is inside the ring, and each letter is on its own grain,
// both in the rock and in the picture. The two are seen to meet.
pub spec fn is_framed(one: Question, framed: Framing, survey: Survey) -> Bool {
  framed.lens.spot_of(slide.middle_of_cell(one.older().birth.first_cell)).length() < field_radius
    and (any place: Vec2 { is_meeting(place, one, survey) and framed.shows(place) })
    and every letter: Letter {
      survey.rock.owners[slide.cell_at(framed.pins[Int(letter)])] == one.candidate(letter).id
        and is_drawn_at(framed.pins[Int(letter)], one.candidate(letter), survey)
    }
}

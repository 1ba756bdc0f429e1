// What the quiz needs to know of a slide. Many contacts may be tried for one question, so this is
// worked out just once.
import ../growth/crystal { Crystal }
import ../picture/looks { Look, looks_of }
import ../rules/question { Candidate, Question }
import ../rules/rock { Rock }
import ../rules/slide { Cell }
import ./clues { Clue, Shape }

// Each list has an item for each grain, in the order of the rock's history.
pub type Survey {
  pub readonly rock: read Rock,
  pub readonly cells: List<List<Cell>>,
  pub readonly looks: List<Look>,
  pub readonly shapes: List<Shape>,
}
  claim are_cells_by_grain(@cells, @rock)

pub fn Survey.new(rock: Rock, crystals: [Crystal]) -> Survey {
  // It has the same rock and the same looks that the shader is given.
  claim identical(result.rock, rock) and identical(result.looks, looks_of(rock, crystals))

  cells = cells_by_grain(rock)
  shapes = shapes_of(cells, rock, crystals)
  Survey { rock, cells, looks: looks_of(rock, crystals), shapes }
}

// The ticks at which a grain's cells set, in order.
pub fn Survey.ticks_of(self, grain: Candidate) -> List<Int> {
  @cells[grain.id].map(cell => @rock.set_at[cell]).sorted()
}

pub fn Survey.clue_to(self, one: Question) -> Clue? { clue_among(@shapes, one) }

// What the two grains' shapes say as they are now.
pub spec fn clue_on_slide(one: Question, rock: Rock, crystals: [Crystal]) -> Clue? {
  clue_among(shapes_of(cells_by_grain(rock), rock, crystals), one)
}

// Whatever their records say, two slides with the same cells and facets have the same shapes.
pub proof fn shapes_ignore_the_record(one: Rock, other: Rock, crystals: [Crystal]) {
  require one.owners == other.owners and one.grains.size == other.grains.size == crystals.size
  claim if cells_by_grain(one) returns cells
      and cells_by_grain(other) returns other_cells
      and shapes_of(cells, one, crystals) returns shapes
      and shapes_of(other_cells, other, crystals) returns other_shapes {
    shapes == other_shapes
  }
}

fn clue_among(shapes: [Shape], one: Question) -> Clue? {
  clues.between(shapes[one.a.id], shapes[one.b.id])
}

fn shapes_of(cells: [List<Cell>], rock: Rock, crystals: [Crystal]) -> List<Shape> {
  List.filled_by(cells.size, id => Shape(id, cells[id], rock.owners, crystals[id].facets.faces))
}

fn cells_by_grain(rock: Rock) -> List<List<Cell>> {
  claim are_cells_by_grain(result, rock)
  claim every id, own in result {
    own == range_list(0, slide.cell_count).filter(cell => rock.owners[cell] == id)
  }

  var cells = List.filled(rock.grains.size, List<Cell>())
  for cell in 0..slide.cell_count {
    if rock.owner(cell) is some(id) { cells[id].push(cell) }
  }

  cells
}

spec fn are_cells_by_grain(cells: [List<Cell>], rock: Rock) -> Bool {
  cells.size == rock.grains.size and every id, own in cells {
    every cell in own { rock.owners[cell] == id }
  }
}

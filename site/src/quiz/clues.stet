// What two grains' shapes say about which began first. It's given none of the record, so a clue
// can mislead.
import shading { Vec2 }
import ../rules/question { Letter }
import ../rules/rock { no_grain }
import ../rules/slide { Cell, Side }

pub type Kind = face | inclusion

// `grain` is the one that it points to, which has the face or is enclosed.
pub data Clue { kind: Kind, grain: Letter }

// A contact of fewer edges is too short to read.
const least_contact = 10

// A cell is on a face if its middle is less than this many cells from it.
const face_depth: F32 = 1.5

// One side of one of a grain's cells, with the owner of whatever lies beyond it.
data Edge { beyond: i32, is_on_face: Bool }

pub type Shape { id: Int, outline: List<Edge> }

// `facets` has a direction out of each of its crystal's four pairs of faces.
pub fn Shape.new(id: Int, cells: [Cell], owners: [i32], facets: [Vec2; 4]) -> Shape {
  // An interior cell is never the farthest in any direction, so only the rim matters.
  rim = cells.filter(cell => not slide.is_interior(cell, owners))
  middles = rim.map(slide.middle_of_cell)
  faces = facets.map(facet => Faces.around(middles, facet))
  var outline = List<Edge>()
  for index, cell in rim {
    is_on_face = faces.any(pair => pair.depth_of(middles[index]) < face_depth)
    for side in Side.all {
      beyond = owner_beyond(cell, side, owners)
      if beyond != id { outline.push(Edge { beyond, is_on_face }) }
    }
  }

  Shape { id, outline }
}

fn owner_beyond(cell: Cell, side: Side, owners: [i32]) -> i32 {
  other = slide.neighbor(cell, side) else return no_grain
  owners[other]
}

// Two parallel lines, which cross the direction `outward` at these distances along it.
data Faces { outward: Vec2, low: F32, high: F32 }

fn Faces.around(places: [Vec2], facet: Vec2) -> Faces {
  outward = facet.normalize_or_zero()
  var low = F32(slide.width * 2), high = F32(-slide.width * 2)
  for place in places {
    along = outward.dot(place)
    low = min(low, along)
    high = max(high, along)
  }

  Faces { outward, low, high }
}

fn Faces.depth_of(self, place: Vec2) -> F32 {
  along = @outward.dot(place)
  min(along - @low, @high - along)
}

// These count a grain's edges: all of them, those on a contact, and those of the contact that are
// on its faces.
pub data Reading { outline: Size, contact: Size, on_faces: Size }

pub fn Shape.against(self, other: Shape) -> Reading {
  Reading {
    outline: @outline.size,
    contact: @outline.count(edge => edge.beyond == other.id),
    on_faces: @outline.count(edge => edge.beyond == other.id and edge.is_on_face),
  }
}

fn Reading.is_enclosed(self) -> Bool { @contact * 5 >= @outline * 3 }

fn Reading.has_face(self, other: Reading) -> Bool {
  @on_faces * 3 >= @contact * 2 and (@on_faces - other.on_faces) * 3 >= @contact
}

pub fn between(a: Shape, b: Shape) -> Clue? { judge(a.against(b), b.against(a)) }

// Swapping the letters never changes which grain a clue points to.
pub proof fn letters_dont_matter(a: Reading, b: Reading) {
  require a.contact == b.contact
  claim judge(b, a) == judge(a, b).map(clue => Clue { ..clue, grain: clue.grain.other() })
}

fn judge(a: Reading, b: Reading) -> Clue? {
  // These are README.md's lines, for a clue that points to A. The lemma above gives B the same.
  spec encloses_a = 5 * a.contact >= 3 * a.outline
  spec encloses_b = 5 * b.contact >= 3 * b.outline
  claim (result == Clue { kind: :inclusion, grain: :a })
    == (a.contact >= 10 and encloses_a and not encloses_b)
  claim (result == Clue { kind: :face, grain: :a })
    == (a.contact >= 10
      and encloses_a == encloses_b
      and 3 * a.on_faces >= 2 * a.contact
      and 3 * a.on_faces >= 3 * b.on_faces + a.contact)

  if a.contact < least_contact { return none }
  if a.is_enclosed() != b.is_enclosed() {
    return Clue { kind: :inclusion, grain: if a.is_enclosed() { :a } else { :b } }
  }

  if a.has_face(b) { return Clue { kind: :face, grain: :a } }
  if b.has_face(a) { return Clue { kind: :face, grain: :b } }
  none
}

// The shape of the slide. It's a square of cells, each of which is either melt or part of one
// grain. Cells are grouped in square parcels, and each parcel has its own temperature and its own
// melt. Places are measured in cells from the top left corner.
import shading { Vec2, vec2 }

pub const parcel_width = 12
pub const parcels_across = 32
pub const width = parcel_width * parcels_across
pub const cell_count = width * width
pub const parcel_count = parcels_across * parcels_across
pub const cells_per_parcel = parcel_width * parcel_width

// The microscope shows this circle.
pub const radius: F32 = F32(width) / 2
pub const center: Vec2 = vec2(radius, radius)

// Both are numbered row by row.
pub type Cell = Int where 0 <= it < cell_count
pub type Parcel = Int where 0 <= it < parcel_count

// A place beyond the edge gives the nearest cell.
pub fn cell_at(place: Vec2) -> Cell {
  place.y.to_int_clamped(0, width - 1) * width + place.x.to_int_clamped(0, width - 1)
}

pub fn middle_of_cell(cell: Cell) -> Vec2 {
  claim cell_at(result) == cell

  // The column and the row each come back as they were.
  proof half_is_dropped(cell % width)
  proof half_is_dropped(cell / width)
  vec2(F32(cell % width) + 0.5, F32(cell / width) + 0.5)
}

proof fn half_is_dropped(position: Int) {
  require 0 <= position < width
  claim (F32(position) + 0.5).to_int_clamped(0, width - 1) == position
}

// This is in cells, to the cell's middle.
pub fn distance_from_center(cell: Cell) -> F32 { (middle_of_cell(cell) - center).length() }

pub fn parcel_of(cell: Cell) -> Parcel {
  claim is_inside(cell, result)

  cell / width / parcel_width * parcels_across + cell % width / parcel_width
}

// Parcels don't overlap, so this holds of just one.
pub spec fn is_inside(cell: Cell, parcel: Parcel) -> Bool {
  (left, top) = (parcel % parcels_across * parcel_width, parcel / parcels_across * parcel_width)
  left <= cell % width < left + parcel_width and top <= cell / width < top + parcel_width
}

pub fn middle_of_parcel(parcel: Parcel) -> Vec2 {
  (vec2(F32(parcel % parcels_across), F32(parcel / parcels_across)) + 0.5) * F32(parcel_width)
}

pub fn cell_in(parcel: Parcel, index: Int) -> Cell {
  require 0 <= index < cells_per_parcel
  claim parcel_of(result) == parcel

  row = parcel / parcels_across * parcel_width + index / parcel_width
  row * width + parcel % parcels_across * parcel_width + index % parcel_width
}

// Melt is poured only into the parcels that show, so that the pointer can reach all of it.
pub const is_poured: List<Bool> = List.filled_by(
  parcel_count,
  parcel => (middle_of_parcel(parcel) - center).length() < radius + F32(parcel_width) * 0.75,
)

pub const poured_parcels = is_poured.count(has_melt => has_melt)
pub const poured_cells = poured_parcels * cells_per_parcel

// Each pair of parcels that are side by side.
pub const borders: List<(Parcel, Parcel)> = list_borders()

fn list_borders() -> List<(Parcel, Parcel)> {
  var found = List<(Parcel, Parcel)>()
  for parcel in 0..parcel_count {
    if parcel % parcels_across > 0 { found.push((parcel - 1, parcel)) }
    if parcel >= parcels_across { found.push((parcel - parcels_across, parcel)) }
  }

  found
}

pub type Side = left | right | above | below

pub fn neighbor(cell: Cell, side: Side) -> Cell? {
  claim if result is some(other) { share_a_side(cell, other) }

  match side {
    :left if cell % width > 0 => cell - 1
    :right if cell % width < width - 1 => cell + 1
    :above if cell >= width => cell - width
    :below if cell < cell_count - width => cell + width
    else => none
  }
}

// Whether a cell has the same owner as all four of its neighbors. Most do, and this is far quicker
// than trying each side.
pub fn is_interior(cell: Cell, owners: [i32]) -> Bool {
  claim if owners.size == cell_count {
    result == every side: Side {
      neighbor(cell, side) is some(other) and owners[other] == owners[cell]
    }
  }

  owner = owners[cell]
  width <= cell < cell_count - width
    and 0 < cell % width < width - 1
    and owners[cell - 1] == owner
    and owners[cell + 1] == owner
    and owners[cell - width] == owner
    and owners[cell + width] == owner
}

// No cell that touches another is missed, so a crystal can grow every way.
pub proof fn neighbors_are_all_found(cell: Cell, other: Cell) {
  claim if share_a_side(cell, other) { Side.all.any(side => neighbor(cell, side) == other) }
}

pub spec fn share_a_side(a: Cell, b: Cell) -> Bool {
  (a % width - b % width).abs() + (a / width - b / width).abs() == 1
}

test "a cell's middle is in that cell" (cell: Cell) { expect cell_at(middle_of_cell(cell)) == cell }

test "a parcel's cells are all different, and all its own" (parcel: Parcel) {
  cells = List.filled_by(cells_per_parcel, index => cell_in(parcel, index))
  expect Set.of(cells).size == 144
  expect cells.all(cell => parcel_of(cell) == parcel)
}

test "every cell in the microscope's circle has melt, and the corners have none" {
  for cell in 0..cell_count {
    if (middle_of_cell(cell) - center).length() <= radius { expect is_poured[parcel_of(cell)] }
  }

  expect not is_poured[0]
}

test "neighbors don't wrap around the edges" {
  expect Side.all.map(side => neighbor(383, side)) == [some(382), none, none, some(767)]
  expect Side.all.map(side => neighbor(384, side)) == [none, some(385), some(0), some(768)]
}

test "the borders are all the pairs of parcels that are side by side, once each" {
  expect Set.of(borders).size == borders.size == 2 * 31 * 32
  for (a, b) in borders {
    expect a < b and (middle_of_parcel(a) - middle_of_parcel(b)).length() == 12
  }
}

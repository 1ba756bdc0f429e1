import ../helpers { cell_at }

const middle = cell_at(198, 198)
const sandy = Amounts { silica: 30, alumina: 4, potash: 4 }

test "a new grain takes its recipe from its own parcel, and its birth is recorded" {
  var rock = Rock(sandy)
  rock.advance_clock()
  expect rock.start(:microcline, middle, Heat(800))
  expect rock.melt_at(middle) == Amounts { silica: 22, alumina: 2, potash: 2 }
  expect rock.melt_at(middle + 12) == sandy
  birth = Birth { mineral: :microcline, first_cell: middle, tick: 1, degrees: 800, melt: sandy }
  expect rock.grains == [Grain { birth, size: 1 }]
}

test "one mineral can use up what another needs" {
  var rock = Rock(sandy)
  expect rock.start(:quartz, middle, Heat(700))
  expect rock.grow(0, middle + 1, Heat(700))
  expect not rock.start(:microcline, middle - 1, Heat(700))
  expect rock.start(:microcline, middle - 12, Heat(700))
}

test "a grain can't take another's cell, jump a gap or grow when it's too hot" {
  var rock = Rock(Amounts { silica: 1000 })
  expect rock.start(:quartz, middle, Heat(700)) and rock.start(:quartz, middle + 1, Heat(700))
  expect not rock.start(:quartz, middle, Heat(700))
  expect not rock.grow(0, middle + 1, Heat(700))
  expect not rock.grow(0, middle - 2, Heat(700))
  expect not rock.grow(0, middle - 1, Heat(711))
  expect rock.grow(0, middle - 1, Heat(710))
}

test "a melted grain gives its recipe back, and stays in the history" {
  var rock = Rock(sandy)
  expect rock.start(:quartz, middle, Heat(700))
  expect not rock.melt(middle, Heat(710))
  expect rock.melt(middle, Heat(711))
  expect rock.melt_at(middle) == sandy and rock.owner(middle) is none
  expect rock.grains.map(grain => (grain.birth.degrees, grain.size)) == [(700, 0)]
}

test "a cell across a parcel's edge is paid for on its own side, and repaid there" {
  (left, right) = (cell_at(203, 198), cell_at(204, 198))
  var rock = Rock(sandy)
  expect rock.start(:microcline, left, Heat(800))
  rock.advance_clock()
  expect rock.grow(0, right, Heat(800))
  paid = Amounts { silica: 22, alumina: 2, potash: 2 }
  expect (rock.melt_at(left), rock.melt_at(right)) == (paid, paid)
  expect (rock.set_at[left], rock.set_at[right], rock.tick) == (0, 1, 1)

  expect rock.melt(right, Heat(811))
  expect (rock.melt_at(left), rock.melt_at(right)) == (paid, sandy)
}

test "a parcel can give only what it has" {
  var rock = Rock(sandy)
  parcel = slide.parcel_of(middle)
  rock.move_melt(parcel, parcel + 1, Amounts { silica: 1, iron: 1 })
  expect rock.pools[parcel] == sandy
  rock.move_melt(parcel, parcel + 1, Amounts { silica: 30 })
  expect (rock.pools[parcel].silica, rock.pools[parcel + 1].silica) == (0, 60)
}

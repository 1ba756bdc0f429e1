import ../rules/slide { Parcel }

const even = Amounts { silica: 800, iron: 200 }

// All of a parcel's iron has been swapped for silica, with a parcel that's far off.
fn drained_at(parcel: Parcel) -> Rock {
  var rock = Rock(even)
  far_off = 28 * 32 + 16
  rock.move_melt(parcel, far_off, Amounts { iron: 200 })
  rock.move_melt(far_off, parcel, Amounts { silica: 200 })
  rock
}

fn seep(edit rock: Rock, ticks: Int) {
  for _ in 0..ticks {
    rock.advance_clock()
    step(edit rock)
  }
}

test "a drained parcel draws on all four of its neighbors, and not on distant ones" {
  parcel = 10 * 32 + 10
  var rock = drained_at(parcel)
  seep(edit rock, 3)
  expect rock.pools[parcel].iron > 100 and rock.pools[parcel].silica < 900
  for offset in [-1, 1, -32, 32] { expect rock.pools[parcel + offset].iron < 200 }
  for offset in [-6, 6, -6 * 32, 6 * 32] { expect rock.pools[parcel + offset] == even }
}

test "a drained parcel at the rim fills up again, and nothing leaks into the corners" {
  parcel = slide.is_poured.find(true) else panic("some parcels are poured")
  var rock = drained_at(parcel)
  seep(edit rock, 200)
  expect 185 <= rock.pools[parcel].iron <= 200
  for other, pool in rock.pools { expect (pool.total() > 0) == slide.is_poured[other] }
}

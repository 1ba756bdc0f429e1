import random

test "a seed finds a parcel's last gap, wherever it is, and there's none in a full parcel" {
  parcel = 16 * 32 + 16
  var rock = Rock(Amounts { silica: 2000 }), rng = random.new(1)
  for index in 0..144 {
    expect rock.start(:quartz, slide.cell_in(parcel, index), Heat(700))
  }

  expect open_cell(rock, parcel, edit rng) is none

  for index in 0..144 {
    gap = slide.cell_in(parcel, index)
    expect rock.melt(gap, Heat(800))
    expect open_cell(rock, parcel, edit rng) == gap
    expect rock.start(:quartz, gap, Heat(700))
  }
}

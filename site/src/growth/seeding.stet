// How often new crystals try to start. Seeds are rare just below the top of a mineral's range and
// common far below it, so slow cooling gives a few large grains and fast cooling many small ones.
import random { Rng }
import ../rules/heat { Heat }
import ../rules/ingredients { Amounts }
import ../rules/minerals { Mineral }
import ../rules/rock { Rock }
import ../rules/slide { Cell, Parcel }

// Seeds a second in one parcel, at 50 degrees below the top of the range.
table eagerness(mineral: Mineral) -> F64 {
  :olivine     => 0.003
  :augite      => 0.003
  :hornblende  => 0.005
  :biotite     => 0.006
  :plagioclase => 0.008
  :microcline  => 0.005
  :muscovite   => 0.008
  :quartz      => 0.03
}

fn seeds_per_second(mineral: Mineral, degrees: Int, melt: Amounts) -> F64 {
  if not mineral.can_start(degrees, melt) { return 0.0 }
  chill = F64(mineral.hottest - degrees) / 50.0

  // Water breaks up the clusters that become seeds, which is why a pegmatite's crystals are so
  // large.
  wetness = melt.percent(:water) / 6.0
  eagerness(mineral) * (0.7 + chill * chill) / (1.0 + min(wetness.powi(4), 4.0))
}

// Proposes the seed, if any, that a parcel gets in this much time.
pub fn propose(
  rock: Rock,
  heat: Heat,
  parcel: Parcel,
  seconds: F64,
  edit rng: Rng,
) -> (Mineral, Cell)? {
  cell = try open_cell(rock, parcel, edit rng)
  degrees = heat.at(cell)
  var luck = rng.float()
  for mineral in Mineral.all {
    luck -= seeds_per_second(mineral, degrees, rock.pools[parcel]) * seconds
    if luck < 0.0 { return (mineral, cell) }
  }

  none
}

// Steps of this size visit each of a parcel's cells once, in a scattered order.
const stride = 55

fn open_cell(rock: Rock, parcel: Parcel, edit rng: Rng) -> Cell? {
  first = rng.below(slide.cells_per_parcel)
  for turn in 0..slide.cells_per_parcel {
    cell = slide.cell_in(parcel, (first + turn * stride) % slide.cells_per_parcel)
    if rock.owner(cell) is none { return cell }
  }

  none
}

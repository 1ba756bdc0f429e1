// A grain that's heated past its range wears away from its edges, so the last to form melts first.
import shading { random }
import ../rules/heat { Heat }
import ../rules/rock { Rock }
import ../rules/slide { Cell, Side }

// The parcels take turns, which makes each tick cheaper.
const turns = 5

// A grain can be this many degrees too hot and last, so that it doesn't flicker at the top of its
// range.
const margin = 25

// Proposes the cells that melt in this tick.
pub fn propose(rock: Rock, heat: Heat) -> List<Cell> {
  var cells = List<Cell>()
  for parcel in rock.tick % turns..slide.parcel_count by turns {
    for index in 0..slide.cells_per_parcel {
      cell = slide.cell_in(parcel, index)
      id = rock.owner(cell) else continue

      // The parcel's temperature is quicker to read than the cell's, and rules out nearly all.
      hottest = rock.grains[id].birth.mineral.hottest
      if heat.degrees[parcel] <= F32(hottest) { continue }
      chance = F32(heat.at(cell) - hottest - margin) / 120 * F32(bare_sides(rock, cell))
      if random(rock.tick * slide.cell_count + cell) < chance { cells.push(cell) }
    }
  }

  cells
}

// A corner has more of these than a face, so a melting crystal becomes round.
fn bare_sides(rock: Rock, cell: Cell) -> Int {
  Side.all.count(
    side => slide.neighbor(cell, side) is some(other) and rock.owners[other] != rock.owners[cell]
  )
}

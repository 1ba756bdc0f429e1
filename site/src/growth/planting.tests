import math { tau }
import ../helpers { cell_at, magma_at }
import ../rules/ingredients { Amounts }
import ./mix { Preset }

const middle = cell_at(192, 192)

fn obstacle(mineral: Mineral, degrees: Int, preset: Preset) -> Obstacle? {
  var magma = magma_at(degrees, preset)
  match magma.plant(Seed { mineral, cell: middle }) {
    :planted(_) => none
    :refused(_, found) => found
  }
}

test "a seed is planted from one end of its mineral's range to the other, and no further" {
  expect obstacle(:hornblende, 1021, :granite) == :too_hot(1021)
  expect obstacle(:hornblende, 1020, :granite) is none
  expect obstacle(:hornblende, 720, :granite) is none
  expect obstacle(:hornblende, 719, :granite) == :too_cold(719)
}

test "a seed needs its whole recipe, and a large enough share of its key ingredient" {
  expect obstacle(:hornblende, 1000, :gabbro) == :too_little(:water)
  expect obstacle(:olivine, 1000, :granite) == :too_little(:iron)
  expect obstacle(:microcline, 800, :diorite) == :too_little(:potash)
  expect obstacle(:olivine, 1181, :granite) == :too_hot(1181)
}

test "a planted seed is recorded and paid for, and a second can't have its cell" {
  var magma = magma_at(700, :granite)
  pool = magma.rock.melt_at(middle)
  birth = Birth { mineral: :quartz, first_cell: middle, tick: 0, degrees: 700, melt: pool }
  expect magma.plant(Seed { mineral: :quartz, cell: middle }) == :planted(birth)
  expect magma.rock.melt_at(middle) == Amounts { ..pool, silica: pool.silica - 12 }
  expect magma.plant(Seed { mineral: :biotite, cell: middle }) == :refused(:biotite, :grain)
  expect magma.rock.grains.map(grain => grain.birth) == [birth] and magma.crystals.size == 1
}

test "planted crystals have their own mineral's facets, and are turned every way" {
  var magma = magma_at(800, :granite), quarters = Set<Int>()
  for index in 0..30 {
    expect magma.plant(Seed { mineral: :hornblende, cell: cell_at(index * 12, 192) }) is :planted(_)
    facets = magma.crystals[index].facets
    quarters.add((facets.angle / tau * 4).to_int_clamped())
    (end, side) = (facets.faces[0], facets.faces[1])
    expect (end.cross(side).atan2(end.dot(side)) / tau * 360 - 62).abs() < 0.01
  }

  expect quarters.size == 4
}

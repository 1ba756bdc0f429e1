import random
import shading { vec2 }
import ../growth/magma { Magma }
import ../growth/mix { Preset }
import ../helpers {
  Heating, cell_at, grain_begun_at, heat_at_random, poured, slowly_cooled, survey_of,
}

fn large(contact: Size, on_faces: Size) -> Reading { Reading { outline: 400, contact, on_faces } }

test "a face takes two thirds of the contact, and a third more than the other grain has" {
  expect judge(large(30, 20), large(30, 10)) == Clue { kind: :face, grain: :a }
  expect judge(large(30, 10), large(30, 20)) == Clue { kind: :face, grain: :b }
  expect judge(large(30, 19), large(30, 0)) is none
  expect judge(large(30, 20), large(30, 11)) is none
}

test "an inclusion takes three fifths of just one grain's outline, whatever their faces" {
  (own, other) = (each(0, 15, 29), each(0, 15, 29))
  small = Reading { outline: 50, contact: 30, on_faces: own }
  expect judge(small, large(30, other)) == Clue { kind: :inclusion, grain: :a }
  expect judge(large(30, other), small) == Clue { kind: :inclusion, grain: :b }

  // Failing that, it goes by the faces.
  expect judge(Reading { ..small, contact: 29 }, large(29, other))
    == judge(large(29, own), large(29, other))
  expect judge(small, Reading { ..small, on_faces: other })
    == judge(large(30, own), large(30, other))
}

test "nine shared edges give no clue, and ten can" {
  expect judge(large(9, 9), large(9, 0)) is none
  expect judge(Reading { outline: 10, contact: 9, on_faces: 9 }, large(9, 0)) is none
  expect judge(large(10, 10), large(10, 0)) == Clue { kind: :face, grain: :a }
}

test "a granite has a face, an inclusion and a contact with no clue" {
  set_time_limit(2m)
  magma = slowly_cooled(:granite).magma
  shapes = survey_of(magma).shapes
  first_cells = [(72, 134), (109, 127), (286, 213), (268, 207), (130, 178), (145, 164)]
  [a, b, c, d, e, f] = first_cells.map(((x, y)) => shapes[grain_begun_at(x, y, magma.rock)])
    else panic("there are six")

  expect a.against(b) is Reading { contact: 38, on_faces: 38, .. }
  expect b.against(a) is Reading { contact: 38, on_faces: 4, .. }
  expect between(b, a) == Clue { kind: :face, grain: :b }

  expect c.against(d) is Reading { outline: 40, contact: 40, .. }
  expect between(c, d) == Clue { kind: :inclusion, grain: :a }

  expect e.against(f) is Reading { contact: 30, on_faces: 4, .. }
  expect f.against(e) is Reading { contact: 30, on_faces: 11, .. }
  expect between(e, f) is none
}

const octagon: [Vec2; 4] = [vec2(1, 0), vec2(2, 2), vec2(0, 0.5), vec2(-1, 1)]

// In the slide's corner, a block of 12 by 6 cells has a layer below it, which steps up at its
// right.
test "an outline includes the melt and the slide's edge, and a clue ignores which id is older" {
  (block, layer) = each((0, 1), (1, 0))
  var owners = List.filled(slide.cell_count, i32(no_grain)), cells = [List<Cell>(), List<Cell>()]
  for y in 0..16 {
    for x in 0..16 {
      if x >= 12 and y < 4 { continue }
      id = if x < 12 and y < 6 { block } else { layer }
      owners[cell_at(x, y)] = i32(id)
      cells[id].push(cell_at(x, y))
    }
  }

  a = Shape(block, cells[block], owners, octagon)
  b = Shape(layer, cells[layer], owners, octagon)
  expect a.against(b) == Reading { outline: 36, contact: 14, on_faces: 14 }

  // Three cells are near its left or its upper left face, and two are near its top.
  expect b.against(a) == Reading { outline: 56, contact: 14, on_faces: 5 }
  expect between(a, b) == Clue { kind: :face, grain: :a }
}

// README.md's measurements the plain way, with every cell and in F64. The key is (own, other).
fn plain_readings(magma: Magma) -> Map<(Int, Int), Reading> {
  var readings = Map<(Int, Int), Reading>()
  for id, cells in survey_of(magma).cells {
    places = cells.map(cell => (cell % 384, cell / 384))
    var lines = List<(F64, F64, F64)>()
    for face in magma.crystals[id].facets.faces {
      for sign in [1.0, -1.0] {
        length = F64(face.x).hypot(F64(face.y)) * sign
        (across, down) = (F64(face.x) / length, F64(face.y) / length)
        farthest = places.map(((x, y)) => F64(x) * across + F64(y) * down).max() else continue
        lines.push((across, down, farthest))
      }
    }

    var outline = 0, touched = Map<Int, Reading>()
    for (x, y) in places {
      for (column, row) in [(x - 1, y), (x + 1, y), (x, y - 1), (x, y + 1)] {
        is_on_slide = 0 <= column < 384 and 0 <= row < 384
        other: Int = if is_on_slide { magma.rock.owners[row * 384 + column] } else { -1 }
        if other == id { continue }
        outline += 1
        edit reading = touched.get_or_insert(other, Reading { outline: 0, contact: 0, on_faces: 0 })
        reading.contact += 1
        if lines.any(((across, down, far)) => far - F64(x) * across - F64(y) * down < 1.5) {
          reading.on_faces += 1
        }
      }
    }

    for other, reading in touched {
      if other >= 0 { readings[(id, other)] = Reading { ..reading, outline } }
    }
  }

  readings
}

test "however a slide was heated, every contact measures as it does in a plain model" {
  set_time_limit(4m)
  random_seed = each(0..8)
  var world = poured(Preset.all[random_seed % 4], random_seed)
  var rng = random.new(random_seed)
  for turn in 0..8 {
    at_left = Heating {
      corner: vec2(0, 130),
      width: 120,
      seconds: [4.0],
      pace: if random_seed < 4 { :hold } else { :fast },
      torch_chance: if turn % 4 == 3 { 1.0 } else { 0.0 },
    }

    heat_at_random(edit world, at_left, edit rng)
  }

  (shapes, readings) = (survey_of(world.magma).shapes, plain_readings(world.magma))
  expect readings.size > 20
  for (own, other), reading in readings { expect shapes[own].against(shapes[other]) == reading }
}

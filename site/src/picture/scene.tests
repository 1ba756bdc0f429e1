import ../furnace { Pace }
import ../growth/mix { Preset }
import ../helpers { ask, cell_at, chilled, contact_of, cooled, slowly_cooled }
import ../page/caption

// The grain that the shader gives a place to.
pub fn drawn_at(scene: Scene, place: Vec2) -> i32 {
  outlines.find(place, scene.owners.items(), scene.looks.items()).owner
}

pub fn owner_of(scene: Scene, cell: slide.Cell) -> i32 { scene.owners.items()[cell] }

test "the mark runs all along a pair's contact, and nowhere else, on a large screen or a small" {
  set_time_limit(4m)
  var world = chilled(each(Preset.granite, Preset.gabbro), 1, 9.0)
  scene = Scene(world.magma)
  pixels_across: F32 = each(330, 1400)
  for _ in 0..12 {
    round = ask(edit world)
    plain = Viewing {
      light: Light { filters: :plain, angle: 0, microns: 30 },
      lens: round.framing.lens,
      time: 0,
      spotlight: Spotlight(round.question, false),
    }

    marked = Viewing { ..plain, spotlight: Spotlight(round.question, true) }
    pixel = round.framing.lens.cells_per_unit() * 2 / pixels_across
    contact = contact_of(round.question, world.magma)
    for edge in contact {
      expect List
        .filled_by(21 * 21, at => edge + vec2(F32(at % 21 - 10), F32(at / 21 - 10)) / 8)
        .any(place => {
          color = scene.color_at(place, pixel, marked)
          color.r > 0.8 and color.b > 0.7 and color.g < 0.2
        })
    }

    for grain in [round.question.a, round.question.b] {
      for cell in world.magma.rock.cells_of(grain.id) {
        corner = slide.middle_of_cell(cell) + 0.45
        if contact.any(edge => (edge - corner).length() < 1.7) { continue }
        expect scene.color_at(corner, pixel, marked) == scene.color_at(corner, pixel, plain)
      }
    }
  }
}

// The owners of the cells within two of this one each way.
fn Scene.owners_near(self, cell: slide.Cell) -> List<i32> {
  List.filled_by(25, at => {
    place = slide.middle_of_cell(cell) + vec2(F32(at % 5 - 2), F32(at / 5 - 2))
    @owners.items()[slide.cell_at(place)]
  })
}

// The cells that are drawn as glass at their middles, though they have only grains near them.
fn Scene.false_glass(self) -> List<Int> {
  List.filled_by(slide.cell_count, cell => cell).filter(cell => {
    @owners.items()[cell] != no_grain
      and drawn_at(self, slide.middle_of_cell(cell)) == no_grain
      and not @owners_near(cell).has(no_grain)
  })
}

test "a rock has no patches of glass where there are only grains, even in a replay" {
  set_time_limit(4m)
  (preset, random_seed, pace, seconds) = each(
    (Preset.diorite, 1, Pace.slow, 140.0),
    (Preset.granite, 1, Pace.slow, 140.0),
    (Preset.diorite, 34, Pace.fast, 35.0),
    (Preset.pegmatite, 1, Pace.fast, 35.0),
  )
  magma = cooled(preset, random_seed, pace, seconds).magma
  expect Scene(magma).false_glass().size == 0
  ticks = magma.rock.set_at.sorted()
  expect Scene.recalled(magma, ticks[slide.cell_count * 99 / 100]).false_glass().size == 0
}

test "a grain is drawn all over the cells where a slow diorite's caption names a plagioclase" {
  set_time_limit(2m)
  magma = slowly_cooled(:diorite).magma
  expect caption.of_cell(magma, cell_at(133, 48))
    == "Plagioclase, which began after 49.65 s, at 777 °C"
  scene = Scene(magma)
  for at in 0..40 * 10 {
    expect drawn_at(scene, vec2(131, 48) + vec2(F32(at % 40), F32(at / 40)) / 10) != no_grain
  }
}

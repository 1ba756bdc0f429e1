// Draws the slide as it's seen down the microscope.
import browser
import gpu
import graphics { Frame, Grid }
import shading { Camera2d, Rgb, Vec2, black, mix, smoothstep, vec2 }
import ../furnace { Jet }
import ../growth/magma { Magma }
import ../rules/rock { no_grain }
import ../rules/slide
import ./eyepiece { Lens, field_radius }
import ./looks { Look, looks_of }
import ./melt { Melt }
import ./optics { Light }
import ./outlines
import ./sparks { Spark }
import ./spotlight { Spotlight }

// The GPU's copy of the magma.
pub type Scene {
  owners: gpu.Buffer<i32>,
  looks: gpu.Buffer<Look>,
  melts: Grid<Melt>,
  glints: List<Spark>,
}

// How the scene is being looked at. `time` is in seconds, and `spotlight` picks out a question's
// grains.
pub data Viewing { light: Light, lens: Lens, time: F32, spotlight: Spotlight }

pub fn Scene.new(magma: Magma) -> Scene {
  Scene {
    owners: gpu.Buffer.of(magma.rock.owners),
    looks: gpu.Buffer.of(looks_of(magma.rock, magma.crystals)),
    melts: melt.grid_of(magma),
    glints: sparks.glints(magma.rock, magma.rock.tick),
  }
}

// The slide as it was at an earlier tick. The melt's past isn't recorded, so it has an even glow.
pub fn Scene.recalled(magma: Magma, tick: Int) -> Scene {
  owners = magma.rock.owners_at(tick)
  var looks = looks_of(magma.rock, magma.crystals)
  for edit look in looks { look.reach = 0 }
  for cell, owner in owners {
    if owner == no_grain { continue }
    edit look = looks[owner]
    look.reach = max(look.reach, look.facets.reach_to(slide.middle_of_cell(cell)))
  }

  Scene {
    owners: gpu.Buffer.of(owners),
    looks: gpu.Buffer.of(looks),
    melts: melt.even_grid(950),
    glints: sparks.glints(magma.rock, tick),
  }
}

pub fn Scene.draw(self, canvas: HTMLCanvasElement, viewing: Viewing, jet: Jet?) {
  var specks = copy @glints
  if jet is some(gas) { specks.append(sparks.spray(gas, viewing.time)) }

  frame = Frame.new(canvas)
  pixel_width = 2 / F32(frame.height)
  frame.render_to_screen(black, (edit pass) => {
    pass.camera = Camera2d { top_left: vec2(-1, -1), size: vec2(2, 2) }
    pass.fill(pixel => @color_in_eyepiece(pixel.position_2d(), pixel_width, viewing))
    pass.draw_quads(
      gpu.Buffer.of(specks),
      :add,
      spark => spark.quad(viewing.lens),
      (pixel, spark) => {
        if pixel.position_2d().length() > field_radius { return none }
        spark.color_at(pixel.uv)
      },
    )
  })
}

fn Scene.color_in_eyepiece(self, spot: Vec2, pixel: F32, viewing: Viewing) -> Rgb {
  inside = field_radius - spot.length()
  if inside < 0 {
    return eyepiece.ring_color(spot, viewing.light.angle, pixel)
      * smoothstep(0, -1.5 * pixel, inside)
  }

  vignette = smoothstep(0, 0.012, inside) * mix(0.7, 1, smoothstep(0, 0.2, inside))
  @color_at(viewing.lens.place_at(spot), pixel * viewing.lens.cells_per_unit(), viewing) * vignette
}

// `pixel` is the width of one, in cells.
fn Scene.color_at(self, place: Vec2, pixel: F32, viewing: Viewing) -> Rgb {
  found = outlines.find(place, @owners.items(), @looks.items())
  liquid = @melts.sample(place / F32(slide.width), (a, b, t) => a + (b - a) * t)
  color = if @looks.items().get(found.owner) is some(look) {
    look.color_at(place, found.edge, viewing.light) + melt.glow(liquid.degrees) * 0.03
  } else {
    liquid.color_at(place, viewing.light, viewing.time)
  }

  // A boundary scatters light, so it shows as a fine dark line.
  lined = soften(color) * mix(0.16, 1, smoothstep(0, 0.06 + pixel * 0.9, found.edge))
  lit = viewing.spotlight.shine_on(lined, found, pixel)
  viewing.spotlight.mark_contact(lit, place, found, pixel, @owners.items())
}

// Eases the brightest colors in under white, so that their markings aren't clipped away.
fn soften(color: Rgb) -> Rgb { color.map(x => x / (1 + x.powi(4)).sqrt().sqrt()) }

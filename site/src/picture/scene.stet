// Draws the slide as it's seen down the microscope.
import browser
import gpu
import graphics { Frame, Grid }
import shading { Camera2d, Rgb, Vec2, black, mix, smoothstep, vec2 }
import ../growth/magma { Magma }
import ../rules/slide
import ./eyepiece { Lens, field_radius }
import ./grains { Grain }
import ./melt { Melt }
import ./optics { Light }
import ./outlines

// The GPU's copy of the magma.
pub type Scene { owners: gpu.Buffer<i32>, grains: gpu.Buffer<Grain>, melts: Grid<Melt> }

// How the scene is being looked at. `time` is in seconds.
pub data Viewing { light: Light, lens: Lens, time: F32 }

pub fn Scene.new(magma: Magma) -> Scene {
  looks = List.filled_by(
    magma.crystals.size,
    id => Grain(magma.rock.grains[id].birth, magma.crystals[id]),
  )
  Scene {
    owners: gpu.Buffer.of(magma.rock.owners),
    grains: gpu.Buffer.of(looks),
    melts: melt.grid_of(magma),
  }
}

pub fn Scene.draw(self, canvas: HTMLCanvasElement, viewing: Viewing) {
  frame = Frame.new(canvas)
  pixel_width = 2 / F32(frame.height)
  frame.render_to_screen(black, (edit pass) => {
    pass.camera = Camera2d { top_left: vec2(-1, -1), size: vec2(2, 2) }
    pass.fill(pixel => {
      spot = pixel.position_2d()
      inside = field_radius - spot.length()
      if inside < 0 {
        return eyepiece.ring_color(spot, viewing.light.angle, pixel_width)
          * smoothstep(0, -1.5 * pixel_width, inside)
      }

      vignette = smoothstep(0, 0.012, inside) * mix(0.7, 1, smoothstep(0, 0.2, inside))
      @color_at(viewing.lens.place_at(spot), pixel_width * viewing.lens.cells_per_unit(), viewing)
        * vignette
    })
  })
}

// `pixel` is the width of one, in cells.
fn Scene.color_at(self, place: Vec2, pixel: F32, viewing: Viewing) -> Rgb {
  found = outlines.find(place, @owners.items(), @grains.items())
  liquid = @melts.sample(place / F32(slide.width), (a, b, t) => a + (b - a) * t)
  color = if @grains.items().get(found.owner) is some(grain) {
    grain.color(viewing.light) + melt.glow(liquid.degrees) * 0.05
  } else {
    liquid.color_at(place, viewing.light, viewing.time)
  }

  // A boundary scatters light, so it shows as a fine dark line.
  color * mix(0.12, 1, smoothstep(0, 0.12 + pixel * 1.1, found.edge))
}

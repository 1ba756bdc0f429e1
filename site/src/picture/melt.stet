// How the melt looks. It glows while it's hot, and what's left of it when it's cold is glass.
import gpu
import graphics { Grid }
import shading { Rgb, Vec2, direction, noise, rgb, saturate, smoothstep, vec2 }
import ../growth/magma { Magma }
import ../rules/slide
import ./optics { Light }

// `iron` is that ingredient's share of the melt, in percent.
pub data Melt { degrees: F32, iron: F32 }
pub Melt is vector

pub fn even_grid(degrees: F32) -> Grid<Melt> {
  Grid.filled(slide.parcels_across, slide.parcels_across, Melt { degrees, iron: 0 })
}

pub fn grid_of(magma: Magma) -> Grid<Melt> {
  var grid = even_grid(0)
  grid.cells = gpu.Buffer.of(List.filled_by(slide.parcel_count, parcel => Melt {
    degrees: magma.heat.degrees[parcel],
    iron: F32(magma.rock.pools[parcel].percent(:iron)),
  }))

  grid
}

// From a dull red at 600 degrees, through orange, to yellow at 1,300.
pub fn glow(degrees: F32) -> Rgb {
  heat = saturate((degrees - 500) / 800)
  rgb(1.5 * heat.pow(2.1), 0.7 * heat.powi(4), 0.14 * heat.powi(7) + 0.016 * heat)
}

pub fn Melt.color_at(self, place: Vec2, light: Light, time: F32) -> Rgb {
  // Currents slow down and fade as the melt stiffens.
  fluidity = smoothstep(500, 850, @degrees)
  streaks = currents(place, time)
  shine = glow(@degrees + (streaks - 0.55) * 260 * fluidity)

  // Iron darkens a melt, so a crystal that takes iron is soon ringed with a paler halo.
  clearness = 1 - 0.55 * smoothstep(0, 14, @iron)
  shine * clearness + glass(clearness, light) * (1 - 0.97 * smoothstep(500, 800, @degrees))
}

// Glass has no crystal lattice, so it delays nothing, and is black between crossed filters.
fn glass(clearness: F32, light: Light) -> Rgb {
  body = rgb(0.2, 0.09, 0.03).mix(rgb(0.7, 0.6, 0.45), clearness * clearness)
  if light.filters is :plain { return body }
  optics.through_crossed_filters(0, 0, light.filters is :tinted) + optics.leak * body
}

// Noise that's been stirred by slower noise, from 0 to 1.
fn currents(place: Vec2, time: F32) -> F32 {
  at = place * 0.014
  stirred = at + direction(noise(at + vec2(0.03, 0.02) * time) * 7 + time * 0.1) * 0.55
  broad = noise(stirred * 1.7)
  threads = 1 - (noise(stirred * 4.5 + broad * 3) * 2 - 1).abs()
  broad * 0.55 + threads.powi(3) * 0.35 + noise(stirred * 19) * 0.1
}

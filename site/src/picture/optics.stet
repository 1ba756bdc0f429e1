// Why a grain has a color. A crystal splits polarized light into two rays, and delays one behind
// the other. The second filter then passes some wavelengths and cancels others.
import math { pi }
import shading { Rgb, black, direction, exp, rgb }

// `plain` light goes through one filter. `crossed` adds a second at right angles to it, and
// `tinted` puts a gypsum plate between them.
pub table Filters | label: Str {
  plain           | "One filter"
  crossed         | "Crossed"
  tinted          | "Tint plate"
}

// `angle` is the first filter's, in radians, and `microns` is the slice's thickness.
pub data Light { filters: Filters, angle: F32, microns: F32 }

// Real filters let a little light by, so a dark grain is never quite black.
pub const leak = rgb(0.008, 0.009, 0.014)

// The gypsum plate's delay, in nanometers.
const plate_delay: F32 = 540

// A band of the spectrum. `phase` is half the angle that it turns through in a nanometer.
data Band { phase: F32, color: Rgb }

const band_count = 10
const spectrum: [Band; band_count] = split_white()

fn split_white() -> [Band; band_count] {
  var bands = [Band { phase: 0, color: black }; band_count], sum = black
  for index in 0..band_count {
    wavelength = 420 + F32(index) * 27
    bands[index] = Band { phase: pi / wavelength, color: color_of_wavelength(wavelength) }
    sum += bands[index].color
  }

  for edit band in bands { band.color = band.color / sum }
  bands
}

// The eye's three responses, as bell curves fitted to the CIE's tables, and then converted to sRGB.
fn color_of_wavelength(nanometers: F32) -> Rgb {
  x = 1.065 * bell(nanometers, 595.8, 33.33) + 0.366 * bell(nanometers, 446.8, 19.44)
  y = 1.014 * bell(nanometers, 558, 42)
  z = 1.839 * bell(nanometers, 451, 23)
  rgb(3.241, -0.969, 0.056) * x + rgb(-1.537, 1.876, -0.204) * y + rgb(-0.499, 0.042, 1.057) * z
}

fn bell(x: F32, peak: F32, width: F32) -> F32 { exp(-0.5 * ((x - peak) / width).powi(2)) }

// The light that gets through crossed filters. `delay` is in nanometers, and `turn` is the angle
// from the first filter to the crystal's slow direction. This multiplies out the Jones matrices of
// the crystal and of the plate, which lies at 45 degrees to the filters.
pub fn through_crossed_filters(delay: F32, turn: F32, has_plate: Bool) -> Rgb {
  axis = direction(2 * turn)
  var light = black
  for band in spectrum {
    crystal = direction(delay * band.phase)
    plate = if has_plate { direction(plate_delay * band.phase) } else { direction(0) }
    in_step = plate.x * crystal.y * axis.y + plate.y * crystal.x
    out_of_step = plate.y * crystal.y * axis.x
    light += band.color * (in_step * in_step + out_of_step * out_of_step)
  }

  light.max(black)
}

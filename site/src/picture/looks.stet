// How each grain looks in the microscope.
import shading { Rgb, Vec2, cos, direction, mix, noise, random, smoothstep, srgb }
import ../growth/crystal { Crystal }
import ../growth/facets { Facets }
import ../rules/minerals { Mineral }
import ../rules/rock { Birth, Rock }
import ./markings
import ./optics { Light }

// `birefringence` is the most that a micron of the mineral delays light, in nanometers. `slant` is
// the angle in radians from its length to its slow direction. It has the color `along` in light
// that's polarized that way, and `across` in light at right angles.
data Properties { birefringence: F32, slant: F32, along: u32, across: u32 }

table properties(mineral: Mineral) -> Properties {
  :olivine     => Properties { birefringence: 35, slant: 0, along: 0xe4ebcb, across: 0xeef0da }
  :augite      => Properties { birefringence: 25, slant: 0.75, along: 0xd8d2b8, across: 0xdde2c8 }
  :hornblende  => Properties { birefringence: 22, slant: 0.3, along: 0x5c9c78, across: 0xcfdc94 }
  :biotite     => Properties { birefringence: 42, slant: 0, along: 0x7d4526, across: 0xf0cf94 }
  :plagioclase => Properties { birefringence: 9, slant: 0, along: 0xe9e9e6, across: 0xe9e9e6 }
  :microcline  => Properties { birefringence: 7, slant: 0.1, along: 0xf0e2dc, across: 0xf0e2dc }
  :muscovite   => Properties { birefringence: 38, slant: 0, along: 0xe6eadf, across: 0xf8f7f0 }
  :quartz      => Properties { birefringence: 9, slant: 0, along: 0xfcfcfc, across: 0xfcfcfc }
}

// What a shader knows of a grain.
pub data Look {
  mineral: Mineral,
  luck: F32,
  facets: Facets,
  reach: F32,
  birefringence: F32,
  slow_angle: F32,
  along: Rgb,
  across: Rgb,
}

pub fn Look.new(birth: Birth, crystal: Crystal) -> Look {
  typical = properties(birth.mineral)

  // The slice cuts each crystal at a different tilt, so grains of one mineral differ in color.
  tilt = mix(0.5, 1, random(birth.first_cell))
  Look {
    mineral: birth.mineral,
    luck: random(-birth.first_cell),
    facets: crystal.facets,
    reach: crystal.reach,
    birefringence: typical.birefringence * tilt,
    slow_angle: crystal.facets.angle + typical.slant,
    along: srgb(typical.along),
    across: srgb(typical.across),
  }
}

// Each grain's look, in the order of the rock's history.
pub fn looks_of(rock: Rock, crystals: [Crystal]) -> List<Look> {
  List.filled_by(crystals.size, id => Look(rock.grains[id].birth, crystals[id]))
}

const lamp: F32 = 1.25

// `edge` is how many cells the place is from the grain's boundary.
pub fn Look.color_at(self, place: Vec2, edge: F32, light: Light) -> Rgb {
  at = (place - @facets.center).rotate(direction(-@facets.angle))
  marking = markings.of(@mineral, at, @facets.reach_to(place), @luck)
  shade = marking.shade * mix(0.9, 1, noise(place * 2.3))
  turn = @slow_angle + marking.twist - light.angle
  if light.filters is :plain { return @across.mix(@along, cos(turn).powi(2)) * shade * lamp }

  // No slice is ground quite flat, and a grain thins to a wedge at its edge, which fringes it with
  // color.
  microns =
    light.microns * mix(0.94, 1.06, noise(place * 0.045)) * mix(0.84, 1, smoothstep(0, 1.3, edge))
  delay = @birefringence * marking.delay * microns
  passed = optics.through_crossed_filters(delay, turn, light.filters is :tinted)
  @across.mix(@along, 0.25) * (passed * lamp + optics.leak) * shade
}

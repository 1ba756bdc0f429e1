import ./furnace { Jet }
import ./growth/mix
import ./helpers { cooled, poured, slowly_cooled }
import ./rules/heat { Heat }
import ./world { World }

fn census_of(parts: Amounts) -> Census {
  var world = World(parts, 1)
  world.advance(140.0, :slow)
  Census(world.magma)
}

test "each ready-made mix cools into the rock that it's named for" {
  set_time_limit(120s)
  names = mix.Preset.all.map(preset => Census(slowly_cooled(preset).magma).rock_name())
  expect names == ["granite", "granite", "diorite", "gabbro"]
}

test "other mixes make other rocks" {
  set_time_limit(120s)
  expect census_of(Amounts { silica: 1 }).rock_name() == "quartzolite"
  expect census_of(Amounts { silica: 35, iron: 40, soda: 5 }).rock_name()
    == "a rock of olivine and quartz"
  expect census_of(Amounts { silica: 64, alumina: 19, soda: 4, potash: 13 }).rock_name()
    == "syenite"
  expect census_of(Amounts { silica: 70, alumina: 18, soda: 12 }).rock_name() == "tonalite"
  expect census_of(Amounts { silica: 35, soda: 40, water: 40 }).rock_name() == "volcanic glass"
}

test "a mix that grows almost no feldspar is named for its commonest minerals" {
  set_time_limit(120s)
  gabbro = mix.parts_of(:gabbro)
  expect census_of(Amounts { ..gabbro, soda: 0 }).rock_name() == "a rock of quartz and olivine"
  expect census_of(Amounts { ..gabbro, silica: 90 }).rock_name() == "a rock of augite and quartz"
}

test "one slider turns a ready-made mix into another rock with feldspar" {
  set_time_limit(120s)
  (gabbro, granite) = (mix.parts_of(:gabbro), mix.parts_of(:granite))
  expect census_of(Amounts { ..gabbro, potash: 40 }).rock_name() == "syenite"
  expect census_of(Amounts { ..gabbro, iron: 0 }).rock_name() == "tonalite"
  expect census_of(Amounts { ..granite, silica: 35 }).rock_name() == "monzonite"
  expect census_of(Amounts { ..granite, silica: 90 }).rock_name() == "granodiorite"
}

test "a mix that's rich in olivine is peridotite only if it has few light minerals" {
  set_time_limit(120s)
  expect census_of(Amounts { silica: 35, iron: 40, soda: 20 }).rock_name() == "peridotite"
  expect census_of(Amounts { ..mix.parts_of(:gabbro), iron: 40 }).rock_name() == "gabbro"
}

// Olivine, augite and hornblende cover these thousandths of the slide.
fn census_covering(olivine: Int, augite: Int, hornblende: Int) -> Census {
  Census {
    ..Census(poured(:gabbro, 1).magma),
    cells: [olivine, augite, hornblende, 0, 0, 0, 0, 0].map(
      share => Size(share * slide.poured_cells / 1000)
    ),
  }
}

test "the name goes by the total of the chart's figures, and not by the true cover" {
  // This is 50.2% of the slide, but the chart shows 16, 16 and 17.
  expect census_covering(164, 164, 174).rock_name() == "volcanic glass"

  // This is 48.9%, but the chart shows 16, 17 and 17, which is a tie as well.
  expect census_covering(156, 166, 167).rock_name() == "a rock of augite and hornblende"
}

test "the melt and the crystals add up to what was poured" {
  set_time_limit(120s)
  census = Census(slowly_cooled(:granite).magma)
  expect census.is_solid() and census.in_crystals.silica > census.in_melt.silica
  expect census.in_melt.with_added(census.in_crystals) == census.poured
}

test "grains that have melted away aren't counted" {
  set_time_limit(120s)
  var world = cooled(:granite, 1, :fast, 24.0)
  world.advance(6.0, :hold, jet: Jet { place: slide.center, is_hot: true })
  rock = world.magma.rock
  showing = Set.of(rock.owners.filter(owner => owner >= 0)).size
  expect 0 < showing < rock.grains.size and Census(world.magma).grain_count == showing
}

test "a slide that's still warm is solid once 99% of it is crystals" {
  expect not census_covering(500, 400, 84).is_solid()
  expect census_covering(500, 400, 86).is_solid()
}

test "a slide is cold exactly when it's too cold for quartz everywhere" {
  var sand = Magma(Amounts { silica: 1 }, 1)
  sand.heat = Heat(F32(each(539.0, 539.25, 539.5, 539.75, 540.0)))
  middle = slide.cell_at(slide.center)
  can_grow = Mineral.quartz.can_grow(sand.heat.at(middle), sand.rock.melt_at(middle))
  expect Census(sand).is_cold == not can_grow

  sand.heat.blow(slide.center, 12, 1, _ => 600)
  expect not Census(sand).is_cold
}

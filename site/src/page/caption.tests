import ../helpers { magma_at }
import ../rules/heat { Heat }

test "pointing at a grain gives its own birth, whichever of its cells it is" {
  var magma = magma_at(1150, :gabbro)
  while magma.rock.grains.size < 3 { magma.tick() }
  began = magma.rock.tick

  // By now, the clock and the temperature have both moved on.
  magma.heat = Heat(1110)
  for _ in 0..60 { magma.tick() }
  expect magma.rock.grains[2].size > 1
  for cell in 0..slide.cell_count {
    if magma.rock.owner(cell) != 2 { continue }
    expect of_cell(magma, cell) == "Olivine, which began after {time_of(began)}, at 1,150 °C"
  }
}

test "melt is called glass only once it's too cold for quartz" {
  var magma = magma_at(540, :granite)
  expect of_cell(magma, slide.cell_at(slide.center)) == "Melt at 540 °C"
  magma.heat = Heat(539)
  expect of_cell(magma, slide.cell_at(slide.center)) == "Glass"
}

test "a refused seed's caption gives the reason" {
  expect of_notice(:question_was_open) == "Nothing planted: the slide was waiting for the quiz."
  expect of_notice(:tried(:refused(:quartz, :grain)))
    == "Nothing planted: there was already a grain there."
  expect of_notice(:tried(:refused(:augite, :too_hot(1185))))
    == "Nothing planted: 1,185 °C was too hot for augite (1,100 to 800 °C)."
  expect of_notice(:tried(:refused(:olivine, :too_cold(949))))
    == "Nothing planted: 949 °C was too cold for olivine (1,180 to 950 °C)."
  expect of_notice(:tried(:refused(:biotite, :too_little(:water))))
    == "Nothing planted: the melt there had too little water for biotite."
}

test "two births a tick apart never show the same time" (tick: u32) {
  expect time_of(tick) != time_of(Int(tick) + 1)
}

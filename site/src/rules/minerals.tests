const granite = Amounts { silica: 630, alumina: 140, iron: 70, soda: 60, potash: 50, water: 50 }

test "a mineral starts at both ends of its range, and not a degree outside it" {
  starts = [719, 720, 1020, 1021].map(degrees => Mineral.hornblende.can_start(degrees, granite))
  expect starts == [false, true, true, false]
}

test "granite has too little iron to start olivine, though it could feed one" {
  expect Mineral.olivine.can_grow(1100, granite)
  expect not Mineral.olivine.can_start(1100, granite)
}

test "the key ingredient has to reach its share exactly" {
  expect Mineral.olivine.can_start(1100, Amounts { silica: 840, iron: 160 })
  expect not Mineral.olivine.can_start(1100, Amounts { silica: 841, iron: 159 })
}

test "one missing unit stops a mineral" {
  expect Mineral.biotite.can_start(900, recipe(:biotite))
  expect not Mineral.biotite.can_start(900, Amounts { ..recipe(:biotite), water: 1 })
}

test "nothing grows from an empty melt" (mineral: Mineral) {
  expect not mineral.can_grow(mineral.hottest, Amounts {})
}

const diagonal: F32 = pi / 4

fn brightness(color: Rgb) -> F32 { (color.r + color.g + color.b) / 3 }

test "a grain goes dark four times in a full turn, and is brightest in between" {
  lined_up = F32(each(0..4)) * pi / 2
  expect brightness(through_crossed_filters(270, lined_up, false)) < 0.001
  expect 0.4 < brightness(through_crossed_filters(270, lined_up + diagonal / 2, false)) < 0.5
  expect brightness(through_crossed_filters(270, lined_up + diagonal, false)) > 0.9
}

test "the colors follow the Michel-Lévy chart" {
  gray = through_crossed_filters(120, diagonal, false)
  orange = through_crossed_filters(430, diagonal, false)
  blue = through_crossed_filters(650, diagonal, false)
  green = through_crossed_filters(1300, diagonal, false)
  expect 0.3 < gray.r < gray.b < 0.6
  expect orange.r > 1.5 * orange.g and orange.g > 5 * orange.b
  expect blue.b > 2 * blue.g and blue.g > 5 * blue.r
  expect green.g > 2 * max(green.r, green.b)
}

test "the plate is magenta, and turns a gray grain blue one way and orange the other" {
  alone = through_crossed_filters(0, 1, true)
  adding = through_crossed_filters(120, diagonal, true)
  opposing = through_crossed_filters(120, -diagonal, true)
  expect min(alone.r, alone.b) > 0.1 and alone.g < 0.02
  expect brightness((adding - through_crossed_filters(660, diagonal, false)).map(x => x.abs()))
    < 0.001
  expect brightness((opposing - through_crossed_filters(420, diagonal, false)).map(x => x.abs()))
    < 0.001
}

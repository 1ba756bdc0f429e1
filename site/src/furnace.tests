import shading { vec2 }

data Turn { pace: Pace, x: u8, y: u8, is_hot: Bool?, ticks: u8 }
type Turns = List<Turn> where it.size <= 6

// The claim on a cell's temperature supposes that every parcel's is from 0 to 2,000.
test "no pace or jet takes any parcel outside 500 to 1,300 degrees" (turns: Turns) {
  set_time_limit(120s)
  var warmth = Heat(each(heat.coldest, heat.hottest))
  for turn in turns {
    place = vec2(F32(turn.x), F32(turn.y)) * 1.5
    for _ in 0..turn.ticks {
      apply(edit warmth, turn.pace, turn.is_hot.map(is_hot => Jet { place, is_hot }), 0.05)
      warmth.conduct(0.008)
      expect warmth.degrees.all(degrees => 500 <= degrees <= 1300)
    }
  }
}

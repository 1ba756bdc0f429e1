// What the pairs that counted toward the score show about the minerals' order.
import ../rules/minerals { Mineral }
import ../rules/question { Pair }
import ../rules/rock { Rock }
import ./round { Mark }

// `upper` is above `lower` in the range chart. Its grain began first in `before` pairs, and second
// in `after`.
pub data Tally { upper: Mineral, lower: Mineral, before: Int, after: Int }

// A grain stays in the rock's history even if it melts away, so its tally does too.
pub fn tallies_of(marks: Map<Pair, Mark>, rock: Rock) -> List<Tally> {
  claim every tally in result {
    Int(tally.upper) < Int(tally.lower)
      and tally.before == count_in_order(tally.upper, tally.lower, marks, rock)
      and tally.after == count_in_order(tally.lower, tally.upper, marks, rock)
      and tally.before + tally.after > 0
  }

  claim every one: Mineral {
    every other: Mineral {
      if Int(one) < Int(other)
          and count_in_order(one, other, marks, rock) + count_in_order(other, one, marks, rock)
            > 0 {
        any tally in result { tally.upper == one and tally.lower == other }
      }
    }
  }

  // The lines go in the range chart's order, and none is repeated.
  claim every index in 1..result.size {
    (above, below) = (result[index - 1], result[index])
    Int(above.upper) < Int(below.upper)
      or (above.upper == below.upper and Int(above.lower) < Int(below.lower))
  }

  var tallies = List<Tally>()
  for upper in Mineral.all {
    for lower in Mineral.all {
      if Int(lower) <= Int(upper) { continue }
      before = count_in_order(upper, lower, marks, rock)
      after = count_in_order(lower, upper, marks, rock)
      if before + after > 0 { tallies.push(Tally { upper, lower, before, after }) }
    }
  }

  tallies
}

// A pair has its older grain first.
fn count_in_order(early: Mineral, late: Mineral, marks: Map<Pair, Mark>, rock: Rock) -> Int {
  marks.count((pair, mark) => {
    mark is not :guessed
      and rock.grains[pair.0].birth.mineral == early
      and rock.grains[pair.1].birth.mineral == late
  })
}

pub fn Tally.words(self) -> Text {
  "{@upper.label} before {@lower.name}: {@before}, after: {@after}"
}

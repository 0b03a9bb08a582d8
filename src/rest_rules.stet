// The association's rules, as they apply to the pieces of rest in one rolling day.
import ./spans { DayMinutes }

pub type Positive = Int where it >= 1

pub data Rules {
  min_rest: DayMinutes = 600,
  min_unbroken: DayMinutes = 360,
  max_pieces: Positive = 2,
  min_gap: Positive = 60,  // A shorter gap between two periods isn't rest.
}

// A broken rule, with the minutes that fell short of it.
pub type Fault =
  | too_little_rest(total: Int)
  | no_long_rest(longest: Int)
  | too_many_pieces(in_allowed_pieces: Int)

// `pieces` has the length of each rest. More pieces than the limit are no fault, so long as the
// required rest can be made up without them.
pub fn Rules.faults(self, pieces: [Size]) -> List<Fault> {
  total = pieces.sum()
  longest = sum_of_longest(pieces, 1)
  in_allowed_pieces = sum_of_longest(pieces, @max_pieces)

  var faults = List<Fault>()
  if total < @min_rest { faults.push(:too_little_rest(total)) }
  if longest < @min_unbroken { faults.push(:no_long_rest(longest)) }
  if in_allowed_pieces < @min_rest <= total { faults.push(:too_many_pieces(in_allowed_pieces)) }
  faults
}

fn sum_of_longest(pieces: [Size], count: Positive) -> Int {
  in_order = pieces.sorted()
  in_order[max(in_order.size - count, 0)..].sum()
}

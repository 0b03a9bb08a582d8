// The association's rules, as they apply to the pieces of rest in one rolling day.
part proofs/rest_rules

import ./spans { DayMinutes }

pub type Positive = Int where it >= 1

pub data Rules {
  min_rest: DayMinutes = 600,
  min_unbroken: DayMinutes = 360,
  max_pieces: Positive = 2,
  min_gap: Positive = 60,  // A shorter gap between two periods isn't rest.
}

// A broken rule, with the minutes that fell short of it.
pub type Fault =
  | too_little_rest(total: Int)
  | no_long_rest(longest: Int)
  | too_many_pieces(in_allowed_pieces: Int)

// The most rest that any choice of up to `count` pieces holds.
pub spec fn most_in(pieces: [Int], count: Int) -> Int {
  if count <= 0 { return 0 }
  last = pieces.last() else return 0
  earlier = pieces[..pieces.size - 1]
  max(most_in(earlier, count), most_in(earlier, count - 1) + last)
}

// One piece is long enough, and the required rest can be made up from few enough of them.
pub spec fn Rules.allow_split(self, pieces: [Int]) -> Bool {
  most_in(pieces, 1) >= @min_unbroken and most_in(pieces, @max_pieces) >= @min_rest
}

// The pieces break this rule, and the fault has the right minutes.
pub spec fn Rules.is_fault(self, fault: Fault, pieces: [Int]) -> Bool {
  match fault {
    :too_little_rest(total) => total == pieces.sum() and total < @min_rest
    :no_long_rest(longest) => is_longest(longest, pieces) and longest < @min_unbroken
    :too_many_pieces(held) =>
      held == most_in(pieces, @max_pieces) and held < @min_rest <= pieces.sum()
  }
}

spec fn is_longest(length: Int, pieces: [Int]) -> Bool {
  if pieces.size == 0 {
    length == 0
  } else {
    pieces.has(length) and every piece in pieces { piece <= length }
  }
}

pub spec fn Rules.are_the_faults(self, faults: [Fault], pieces: [Int]) -> Bool {
  every fault: Fault { faults.has(fault) == @is_fault(fault, pieces) }
}

// `pieces` has the length of each rest. More pieces than the limit are no fault, so long as the
// required rest can be made up without them.
pub fn Rules.faults(self, pieces: [Size]) -> List<Fault> {
  claim result.is_empty() == (pieces.sum() >= @min_rest and @allow_split(pieces))
  claim @are_the_faults(result, pieces)

  total = pieces.sum()
  longest = sum_of_longest(pieces, 1)
  proof one_piece_is_the_longest(pieces)
  in_allowed_pieces = sum_of_longest(pieces, @max_pieces)

  var faults = @faults_of_total(total)
  if longest < @min_unbroken { faults.push(:no_long_rest(longest)) }
  if in_allowed_pieces < @min_rest <= total { faults.push(:too_many_pieces(in_allowed_pieces)) }
  faults
}

// Judges just the total, which is all that's asked of a day that ends during a rest.
pub fn Rules.faults_of_total(self, total: Int) -> List<Fault> {
  if total < @min_rest { [:too_little_rest(total)] } else { [] }
}

fn sum_of_longest(pieces: [Size], count: Positive) -> Int {
  claim result == most_in(pieces, count)

  in_order = pieces.sorted()
  proof order_is_ignored(pieces, in_order, count)
  proof longest_hold_most(in_order, count)
  in_order[max(in_order.size - count, 0)..].sum()
}

// The units that the rest of the program counts in, and the rules for dividing credit.

pub type Credit = Int where it >= 0
pub type ClipId = Int where it >= 0

// The number of times that one clip was watched after another.
pub type Times = Int where it >= 1

// What a clip, or a whole section, counts for when credit is dealt. The seeds give each clip's.
pub type Weight = Int where it >= 0

// What a share is out of: all of one clip's times, or all the weights in a deal.
pub type Whole = Int where it >= 1

// At 0% no credit would ever settle.
pub type KeepPercent = Int where 1 <= it <= 100

// The part of its score that a clip is ranked by. At 0% it's left out.
pub type Percent = Int where 0 <= it <= 1000

// What a clip with no links does with the credit that's left after its percentage.
pub type DeadEnds = return | keep

// Returns what a clip keeps of the credit that waits at it. Rounding up makes even the last unit
// settle, so a job always ends.
pub fn kept_part(amount: Credit, percent: KeepPercent) -> Credit {
  claim amount * percent <= result * 100 < amount * percent + 100
  claim result <= amount
  claim if amount > 0 { result > 0 }

  amount / 100 * percent + (amount % 100 * percent).ceil_div(100)
}

test kept_part {
  0, 15                => 0
  1, 1                 => 1
  100, 15              => 15
  101, 15              => 16
  Int.max_value(), 100 => 0x7fff_ffff_ffff_ffff
}

// Returns `amount` × `part` ÷ `whole`, rounded down.
pub inline fn share(amount: Credit, part: Int, whole: Whole) -> Credit {
  require 0 <= part <= whole
  claim result * whole <= amount * part < (result + 1) * whole

  amount.mul_div(part, whole, :floor) else never
}

test share {
  10, 1, 3 => 3
  10, 3, 3 => 10
  2, 1, 3  => 0
  Int.max_value(), Int.max_value() - 1, Int.max_value() => 0x7fff_ffff_ffff_fffe
}

// Divides an amount among receivers that have these weights, and leaves nothing over.
pub fn deal(amount: Credit, weights: [Weight]) -> List<Credit> {
  require weights.sum() > 0
  claim is_dealt(amount, weights, result)
  claim every i, part in result { part == part_dealt(amount, weights, i) }

  // No credit is created or lost, and a receiver with no weight gets none.
  claim result.sum() == amount
  claim every i, weight in weights {
    if weight == 0 { result[i] == 0 }
  }

  deal_to_some(amount, weights, 0, weights.sum())
}

// The first k receivers together get their weight's part of the amount, rounded down.
pub spec fn is_dealt(amount: Int, weights: [Weight], parts: [Credit]) -> Bool {
  parts.size == weights.size and weights.sum() > 0 and every k in 0..=weights.size {
    parts[..k].sum() == amount * weights[..k].sum() / weights.sum()
  }
}

// The same rule, for one receiver.
pub spec fn part_dealt(amount: Int, weights: [Weight], receiver: Int) -> Int {
  whole = weights.sum()
  if amount == 0 or whole == 0 or not 0 <= receiver < weights.size { return 0 }
  amount * weights[..receiver + 1].sum() / whole - amount * weights[..receiver].sum() / whole
}

test deal {
  600, [4, 2, 1]                            => [342, 172, 86]
  2, [1, 1, 1]                              => [0, 1, 1]
  1, [0, 5, 5, 0]                           => [0, 0, 1, 0]
  0, [3]                                    => [0]
  Int.max_value(), [Int.max_value() - 1, 1] => [0x7fff_ffff_ffff_fffe, 1]
}

// Returns what some neighboring receivers get in a deal that has too many to hold at once. Those
// before them weigh `earlier`, and all the receivers weigh `whole`.
pub fn deal_to_some(
  amount: Credit,
  weights: [Weight],
  earlier: Weight,
  whole: Whole,
) -> List<Credit> {
  require earlier + weights.sum() <= whole
  claim result.size == weights.size
  claim every k in 0..=weights.size {
    amount * earlier / whole + result[..k].sum() == amount * (earlier + weights[..k].sum()) / whole
  }

  var parts = List<Credit>(), reached = earlier, given = share(amount, earlier, whole)
  for weight in weights {
    reached += weight
    due = share(amount, reached, whole)
    parts.push(due - given)
    given = due
  }

  parts
}

expect deal_to_some(600, [2, 1], 4, 7) == [172, 86]

// The units that the rest of the program counts in, and the rule for dividing credit.

pub type Credit = Int where it >= 0
pub type ClipId = Int where it >= 0

// The number of times that one clip was watched after another.
pub type Weight = Int where it >= 1

// At 0% no credit would ever settle.
pub type KeepPercent = Int where 1 <= it <= 100

// Returns what a clip keeps of the credit that waits at it. Rounding up makes even the last unit
// settle, so a job always ends.
pub fn kept_part(amount: Credit, percent: KeepPercent) -> Credit {
  claim amount * percent <= result * 100 < amount * percent + 100
  claim result <= amount
  claim if amount > 0 { result > 0 }

  amount / 100 * percent + (amount % 100 * percent).ceil_div(100)
}

test kept_part {
  0, 15                => 0
  1, 1                 => 1
  100, 15              => 15
  101, 15              => 16
  Int.max_value(), 100 => 0x7fff_ffff_ffff_ffff
}

// Returns one link's share of `amount`, where `whole` is the weight of all of the clip's links.
pub inline fn share(amount: Credit, weight: Weight, whole: Weight) -> Credit {
  require weight <= whole
  claim result * whole <= amount * weight < (result + 1) * whole

  amount.mul_div(weight, whole, :floor) else never
}

test share {
  10, 1, 3 => 3
  10, 3, 3 => 10
  2, 1, 3  => 0
  Int.max_value(), Int.max_value() - 1, Int.max_value() => 0x7fff_ffff_ffff_fffe
}

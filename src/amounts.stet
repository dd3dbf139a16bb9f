// The kinds of number in a tender. The upper limits only keep the arithmetic inside 64 bits.

pub type Money = Decimal(2)
pub type Charge = Money where 0 <= it <= 1_000_000_000_000

// The price of one unit has four places, since a washer costs a fraction of a cent. It can't be
// zero, which is more likely a blank on the form than a gift, and would win the whole part.
pub type UnitMoney = Decimal(4)
pub type Price = UnitMoney where 0 < it <= 1_000_000_000

// A Price's `units` are hundredths of a cent, as a part's value is, and a Money's are cents.
pub const price_units_per_cent = 100

pub type Points = Decimal(2)
pub type Percent = Points where 0 <= it <= 100

pub type Units = Int where 0 <= it <= 1_000_000_000_000
pub type PackSize = Int where 1 <= it <= 1_000_000_000_000
pub type SupplierLimit = Int where it >= 1

// 100%, in the hundredths of a percent that a Percent's `units` counts.
pub const whole = 10_000

// Rounds down, as a cap or a discount does.
pub fn share_rounded_down(amount: Int, share: Percent) -> Int {
  require amount >= 0
  claim result * 10_000 <= amount * share.units < (result + 1) * 10_000

  // The search does this for every change, and dividing by a constant is faster than `mul_div`.
  amount / whole * share.units + amount % whole * share.units / whole
}

// Rounds up, as a promise does.
pub fn share_rounded_up(amount: Int, share: Percent) -> Int {
  require amount >= 0
  claim (result - 1) * 10_000 < amount * share.units <= result * 10_000

  amount.mul_div(share.units, whole, :ceiling) else never
}

expect share_rounded_down(999, 10) == 99 and share_rounded_up(999, 10) == 100
expect share_rounded_down(1000, 12.5) == 125 and share_rounded_up(1000, 12.5) == 125

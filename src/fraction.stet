// Exact fractions that are zero or more, of any size.
//
// Each new tempo multiplies the denominator of a reel's running time, so a few dozen tempo changes
// would overflow any fixed width.
import big { Nat }
import ./ratio { Ratio }

// A fraction needn't be in lowest terms, so compare two with `compare` and not `==`.
pub type Fraction { top: Nat, bottom: Nat }
  claim @bottom.value() > 0

pub spec fn Fraction.numerator(self) -> Int { @top.value() }
pub spec fn Fraction.denominator(self) -> Int { @bottom.value() }

pub spec fn Fraction.value(self) -> Ratio {
  opaque
  ratio.of(@numerator(), @denominator())
}

// Whether the fraction's value is top / bottom.
pub spec fn Fraction.equals(self, top: Int, bottom: Int) -> Bool {
  @numerator() * bottom == top * @denominator()
}

pub fn Fraction.new(top: Int, bottom: Int = 1) -> Fraction {
  require top >= 0, bottom > 0
  claim result.numerator() == top and result.denominator() == bottom
  claim result.value() == ratio.of(top, bottom)
  claim if bottom == 1 { result.value() == ratio.whole(top) }

  Fraction { top: Nat.from_u64(u64(top)), bottom: Nat.from_u64(u64(bottom)) }
}

pub fn Fraction.of_whole(take number: Nat) -> Fraction {
  claim result.value() == ratio.whole(number.value())

  Fraction { top: number, bottom: Nat.from_u64(1) }
}

// Reads a number such as 120, 93.75 or 24000/1001.
pub fn Fraction.parse(text: Str) -> Fraction? {
  if text.cut('/') is (top, some(bottom)) {
    divisor = try Nat.parse_decimal(bottom)
    if divisor.is_zero() { return none }
    return Fraction { top: try Nat.parse_decimal(top), bottom: divisor }
  }

  (whole, after_point) = text.cut('.')
  if whole.is_empty() or after_point == "" { return none }
  places = after_point else ""
  Fraction {
    top: try Nat.parse_decimal("{whole}{places}"),
    bottom: Nat.from_u64(10).pow(places.size),
  }
}

pub fn Fraction.is_zero(self) -> Bool {
  claim result == (@value() == ratio.whole(0))

  @top.is_zero()
}

// Returns -1, 0 or 1 if this fraction is less than, equal to or greater than the other.
pub fn Fraction.compare(self, other: Fraction) -> Int {
  spec difference = @numerator() * other.denominator() - other.numerator() * @denominator()
  claim result == if difference < 0 { -1 } else if difference == 0 { 0 } else { 1 }
  claim (result < 0) == @value().is_below(other.value())
  claim (result == 0) == (@value() == other.value())
  claim (result > 0) == other.value().is_below(@value())

  proof ratio.cross_multiply(@numerator(), @denominator(), other.numerator(), other.denominator())
  @top.mul(other.bottom).compare(other.top.mul(@bottom))
}

pub spec fn are_in_order(numbers: [Fraction]) -> Bool {
  numbers.sorted((a, b) => a.value().is_below(b.value()))
}

// Puts items in the order of their numbers. Those with equal ones stay in the order they were in.
//
// A sort's order can't be proved here, since the library doesn't claim that a multiplication
// returns. So it's checked afterward.
pub fn sort_by<T>(edit items: [T], number_of: pure fn(T) -> read Fraction) {
  claim is_permutation(items, old items)
  claim items.sorted((a, b) => number_of(a).value().is_below(number_of(b).value()))

  items.sort_with((a, b) => number_of(a).compare(number_of(b)) < 0)
  for at, item in items {
    if at > 0 and number_of(item).compare(number_of(items[at - 1])) < 0 {
      panic("a sorted list is in order")
    }
  }
}

pub fn Fraction.plus(self, other: Fraction) -> Fraction {
  claim result.equals(
    @numerator() * other.denominator() + other.numerator() * @denominator(),
    @denominator() * other.denominator(),
  )

  claim result.value() == @value().plus(other.value()) by {
    ratio.sum_rule(@numerator(), @denominator(), other.numerator(), other.denominator())
  }

  (mine, theirs) = common_scales(@bottom, other.bottom)
  Fraction { top: @top.mul(mine).add(other.top.mul(theirs)), bottom: @bottom.mul(mine) }
}

// Returns none if the other fraction is the greater.
pub fn Fraction.minus(self, other: Fraction) -> Fraction? {
  spec difference = @numerator() * other.denominator() - other.numerator() * @denominator()
  claim (result is none) == (difference < 0)
  claim if result is some(found) {
    found.equals(difference, @denominator() * other.denominator())
  }

  claim (result is none) == @value().is_below(other.value()) by {
    ratio.cross_multiply(@numerator(), @denominator(), other.numerator(), other.denominator())
  }

  claim if result is some(found) { found.value() == @value().minus(other.value()) } by {
    ratio.difference_rule(@numerator(), @denominator(), other.numerator(), other.denominator())
  }

  (mine, theirs) = common_scales(@bottom, other.bottom)
  proof scaling_keeps_order(
    @numerator(),
    @denominator(),
    other.numerator(),
    other.denominator(),
    mine.value(),
    theirs.value(),
  )
  Fraction { top: try @top.mul(mine).checked_sub(other.top.mul(theirs)), bottom: @bottom.mul(mine) }
}

pub fn Fraction.times(self, other: Fraction) -> Fraction {
  claim result.equals(@numerator() * other.numerator(), @denominator() * other.denominator())
  claim result.value() == @value().times(other.value()) by {
    ratio.product_rule(@numerator(), @denominator(), other.numerator(), other.denominator())
  }

  Fraction { top: @top.mul(other.top), bottom: @bottom.mul(other.bottom) }
}

// What the denominators share is canceled. So all the tempos that are fitted to a hit get one
// denominator, and adding them up never multiplies two long numbers.
pub fn Fraction.over(self, other: Fraction) -> Fraction {
  require not other.is_zero()
  claim result.equals(@numerator() * other.denominator(), @denominator() * other.numerator())
  claim result.value() == @value().over(other.value()) by {
    ratio.quotient_rule(@numerator(), @denominator(), other.numerator(), other.denominator())
  }

  (mine, theirs) = common_scales(@bottom, other.bottom)
  Fraction { top: @top.mul(mine), bottom: other.top.mul(theirs) }
}

// Returns the nearest whole number, or the greater of two that are as near.
pub fn Fraction.nearest_nat(self) -> Nat {
  claim -@denominator() < 2 * (result.value() * @denominator() - @numerator()) <= @denominator()

  divide(@top.add(@top).add(@bottom), @bottom.add(@bottom)).quotient
}

// As `nearest_nat`, but it's none if the result doesn't fit in an Int.
pub fn Fraction.nearest_int(self) -> Int? {
  claim if result is some(whole) {
    -@denominator() < 2 * (whole * @denominator() - @numerator()) <= @denominator()
  }

  claim (result is none) == (2 * @numerator() >= (2 * Int.max_value() + 1) * @denominator())
  claim if result is some(whole) {
    whole == @value().nearest()
  } else {
    @value().nearest() > Int.max_value()
  }

  proof ratio.rounding_rule(@numerator(), @denominator())
  nearest = @nearest_nat()

  // The bound is on the fraction, and the conversion tests the whole number.
  prove (nearest.value() > Int.max_value())
    == (2 * @numerator() >= (2 * Int.max_value() + 1) * @denominator())
  Int.of(try nearest.to_u64())
}

// Rounds down.
pub fn Fraction.floor_nat(self) -> Nat {
  claim 0 <= @numerator() - result.value() * @denominator() < @denominator()

  divide(@top, @bottom).quotient
}

// Rounds up. It's none if the result doesn't fit in an Int.
pub fn Fraction.ceiling_int(self) -> Int? {
  claim if result is some(whole) { 0 <= whole * @denominator() - @numerator() < @denominator() }
  claim (result is none) == (@numerator() > Int.max_value() * @denominator())

  raised = @top.add(@bottom).checked_sub(Nat.from_u64(1)) else panic("a denominator is positive")
  whole_part(raised, @bottom)
}

fn whole_part(top: Nat, bottom: Nat) -> Int? {
  claim (result is none) == (top.value() >= (Int.max_value() + 1) * bottom.value())
  claim if result is some(whole) { 0 <= top.value() - whole * bottom.value() < bottom.value() }

  Int.of(try divide(top, bottom).quotient.to_u64())
}

// Returns how many whole parts of this size a number has, and what's left.
pub fn split(number: Nat, size: Int) -> (Nat, Int) {
  require size > 0
  claim result.0.value() * size + result.1 == number.value() and 0 <= result.1 < size

  division = divide(number, Nat.from_u64(u64(size)))
  left = division.remainder.to_u64() else panic("a remainder is below its divisor")
  (division.quotient, Int(left))
}

fn divide(top: Nat, bottom: Nat) -> big.NatDivision {
  top.div_rem(bottom) else panic("a divisor is positive")
}

// Returns what to multiply each denominator by to make the least common one. That keeps a long sum
// small when its tempos repeat.
fn common_scales(first: Nat, second: Nat) -> (Nat, Nat) {
  proved require first.value() > 0 and second.value() > 0
  claim result.0.value() > 0 and result.1.value() > 0
  claim first.value() * result.0.value() == second.value() * result.1.value()

  // The library doesn't prove its gcd, so the remainders are checked.
  shared = first.gcd(second)
  (of_first, of_second) = (divide(first, shared), divide(second, shared))
  if not (of_first.remainder.is_zero() and of_second.remainder.is_zero()) {
    panic("a common divisor leaves no remainder")
  }

  (of_second.quotient, of_first.quotient)
}

// a/b and c/d are in the same order as their numerators over a common denominator.
proof fn scaling_keeps_order(a: Int, b: Int, c: Int, d: Int, b_scale: Int, d_scale: Int) {
  require d > 0, b_scale > 0, b * b_scale == d * d_scale
  claim (a * d < c * b) == (a * b_scale < c * d_scale)
}

proof fn equal_terms_give_value(number: Fraction, top: Int, bottom: Int) {
  about number.equals(top, bottom)
  claim if top >= 0 and bottom > 0 and number.equals(top, bottom) {
    number.value() == ratio.of(top, bottom)
  } by {
    ratio.cross_multiply(number.numerator(), number.denominator(), top, bottom)
  }
}

pub proof fn compare_with_whole(number: Fraction, whole: Int) {
  require whole >= 0
  claim ratio.whole(whole).is_below(number.value())
    == (whole * number.denominator() < number.numerator())

  ratio.cross_multiply(whole, 1, number.numerator(), number.denominator())
}

// Rational numbers that are zero or more, for claims. None of this is compiled.
//
// A Ratio is what a Fraction stands for. It's always in lowest terms, so `==` compares values, and
// a proof can put one in place of another that's equal.

pub spec type Ratio { pub readonly top: Int, pub readonly bottom: Int }
  claim @top >= 0 and @bottom > 0 and lowest_terms(@top, @bottom) == (@top, @bottom)

// top / bottom. So that claims needn't rule them out, other arguments give 0.
pub spec fn of(top: Int, bottom: Int) -> Ratio {
  opaque
  if top < 0 or bottom <= 0 { return Ratio { top: 0, bottom: 1 } }
  lowest = lowest_terms(top, bottom)
  proof lowest_terms_keep_value(top, bottom)
  proof lowest_terms_are_unique(top, bottom, lowest.0, lowest.1)
  Ratio { top: lowest.0, bottom: lowest.1 }
}

pub spec fn whole(number: Int) -> Ratio {
  opaque

  claim if number >= 0 { result.top == number and result.bottom == 1 }

  of(number, 1)
}

pub spec fn Ratio.is_below(self, other: Ratio) -> Bool {
  opaque
  @top * other.bottom < other.top * @bottom
}

pub spec fn Ratio.plus(self, other: Ratio) -> Ratio {
  opaque
  of(@top * other.bottom + other.top * @bottom, @bottom * other.bottom)
}

pub spec fn Ratio.minus(self, other: Ratio) -> Ratio {
  opaque
  of(@top * other.bottom - other.top * @bottom, @bottom * other.bottom)
}

pub spec fn Ratio.times(self, other: Ratio) -> Ratio {
  opaque
  of(@top * other.top, @bottom * other.bottom)
}

pub spec fn Ratio.over(self, other: Ratio) -> Ratio {
  opaque
  of(@top * other.bottom, @bottom * other.top)
}

// The nearest whole number, or the greater of two that are as near.
pub spec fn Ratio.nearest(self) -> Int {
  opaque

  claim result >= 0

  (2 * @top + @bottom) / (2 * @bottom)
}

// ## Lowest terms

// Euclid's algorithm takes the fraction apart, and the quotients alone put it together again.
spec fn lowest_terms(top: Int, bottom: Int) -> (Int, Int) {
  opaque

  decreases max(bottom, 0)

  if top < 0 or bottom <= 0 { return (1, 0) }
  rest = lowest_terms(bottom, top % bottom)
  (top / bottom * rest.0 + rest.1, rest.0)
}

proof fn lowest_terms_keep_value(top: Int, bottom: Int) {
  require top >= 0, bottom > 0
  decreases bottom

  spec lowest = lowest_terms(top, bottom)
  claim lowest.0 >= 0 and lowest.1 > 0 and lowest.0 * bottom == top * lowest.1

  if top % bottom > 0 { lowest_terms_keep_value(bottom, top % bottom) }
}

proof fn lowest_terms_are_unique(a: Int, b: Int, c: Int, d: Int) {
  require a >= 0, b > 0, c >= 0, d > 0, a * d == c * b
  decreases b
  claim lowest_terms(a, b) == lowest_terms(c, d)

  quotient_keeps_order(a, b, c, d)
  quotient_keeps_order(c, d, a, b)
  prove b * (c % d) == d * (a % b)
  if a % b > 0 { lowest_terms_are_unique(b, a % b, d, c % d) }
}

proof fn quotient_keeps_order(a: Int, b: Int, c: Int, d: Int) {
  require a >= 0, b > 0, c >= 0, d > 0, a * d <= c * b
  claim a / b <= c / d

  prove a / b * b * d <= a * d
}

proof fn has_value(top: Int, bottom: Int) {
  require top >= 0, bottom > 0
  claim of(top, bottom).top * bottom == top * of(top, bottom).bottom

  lowest_terms_keep_value(top, bottom)
}

// a/b and c/d compare as they do when they're multiplied out.
pub proof fn cross_multiply(a: Int, b: Int, c: Int, d: Int) {
  require a >= 0, b > 0, c >= 0, d > 0
  claim (of(a, b) == of(c, d)) == (a * d == c * b)
  claim of(a, b).is_below(of(c, d)) == (a * d < c * b)

  (x, y) = (of(a, b), of(c, d))

  // The two differences are positive multiples of each other.
  prove (x.top * y.bottom - y.top * x.bottom) * (b * d) == (a * d - c * b) * (x.bottom * y.bottom)
  if a * d == c * b { lowest_terms_are_unique(a, b, c, d) }
}

proof fn scaling_keeps_sign(a: Int, a_scale: Int, b: Int, b_scale: Int) {
  require a_scale > 0, b_scale > 0, a * a_scale == b * b_scale
  claim (a < 0) == (b < 0) and (a == 0) == (b == 0)
}

// ## The schoolbook rules, for terms that needn't be the lowest

pub proof fn sum_rule(a: Int, b: Int, c: Int, d: Int) {
  require a >= 0, b > 0, c >= 0, d > 0
  claim of(a, b).plus(of(c, d)) == of(a * d + c * b, b * d)

  has_value(a, b)
  (x, y) = (of(a, b), of(c, d))
  cross_multiply(x.top * y.bottom + y.top * x.bottom, x.bottom * y.bottom, a * d + c * b, b * d)
}

pub proof fn difference_rule(a: Int, b: Int, c: Int, d: Int) {
  require a >= 0, b > 0, c >= 0, d > 0, a * d >= c * b
  claim of(a, b).minus(of(c, d)) == of(a * d - c * b, b * d)

  has_value(a, b)
  (x, y) = (of(a, b), of(c, d))
  cross_multiply(x.top * y.bottom - y.top * x.bottom, x.bottom * y.bottom, a * d - c * b, b * d)
}

pub proof fn product_rule(a: Int, b: Int, c: Int, d: Int) {
  require a >= 0, b > 0, c >= 0, d > 0
  claim of(a, b).times(of(c, d)) == of(a * c, b * d)

  has_value(a, b)
  (x, y) = (of(a, b), of(c, d))
  cross_multiply(x.top * y.top, x.bottom * y.bottom, a * c, b * d)
}

pub proof fn quotient_rule(a: Int, b: Int, c: Int, d: Int) {
  require a >= 0, b > 0, c > 0, d > 0
  claim of(a, b).over(of(c, d)) == of(a * d, b * c)

  has_value(a, b)
  (x, y) = (of(a, b), of(c, d))
  cross_multiply(x.top * y.bottom, x.bottom * y.top, a * d, b * c)
}

pub proof fn rounding_rule(top: Int, bottom: Int) {
  require top >= 0, bottom > 0
  claim of(top, bottom).nearest() == (2 * top + bottom) / (2 * bottom)

  x = of(top, bottom)
  quotient_keeps_order(2 * top + bottom, 2 * bottom, 2 * x.top + x.bottom, 2 * x.bottom)
  quotient_keeps_order(2 * x.top + x.bottom, 2 * x.bottom, 2 * top + bottom, 2 * bottom)
}

// ## Order

pub proof fn order_is_total(a: Ratio, b: Ratio) {
  about a.is_below(b)
  claim a.is_below(b) == (a != b and not b.is_below(a))

  if a.top * b.bottom == b.top * a.bottom {
    lowest_terms_are_unique(a.top, a.bottom, b.top, b.bottom)
  }
}

pub proof fn order_is_transitive(a: Ratio, b: Ratio, c: Ratio) {
  about a.is_below(b), b.is_below(c)
  claim if a.is_below(b) and b.is_below(c) { a.is_below(c) }
}

pub proof fn zero_is_least(a: Ratio) {
  about a.is_below(whole(0))
  claim not a.is_below(whole(0))
}

pub proof fn whole_keeps_order(a: Int, b: Int) {
  about whole(a), whole(b)
  claim if a >= 0 and b >= 0 { whole(a).is_below(whole(b)) == (a < b) }
}

// ## Moving at a steady pace

pub proof fn no_distance_takes_no_time(time: Ratio, place: Ratio, pace: Ratio) {
  claim time.plus(place.minus(place).times(pace)) == time

  distance = place.minus(place)
  cross_multiply(0, distance.bottom * pace.bottom, 0, 1)
  prove distance.times(pace) == whole(0)
}

pub proof fn one_step_takes_its_pace(place: Int, pace: Ratio) {
  require place >= 0
  claim whole(place + 1).minus(whole(place)).times(pace) == pace

  prove whole(place + 1).minus(whole(place)) == whole(1)
}

pub proof fn distances_add_up(time: Ratio, place: Ratio, near: Ratio, far: Ratio, pace: Ratio) {
  require not near.is_below(place), not far.is_below(near)
  claim time.plus(near.minus(place).times(pace)).plus(far.minus(near).times(pace))
    == time.plus(far.minus(place).times(pace))

  (first, second) = (near.minus(place), far.minus(near))
  prove first.plus(second) == far.minus(place) by {
    plus_undoes_minus(place, near)
    plus_associates(place, first, second)
    minus_undoes_plus(place, first.plus(second))
  }

  times_distributes(first, second, pace)
}

pub proof fn further_is_later(time: Ratio, place: Ratio, pace: Ratio, near: Ratio, far: Ratio) {
  require pace != whole(0), not near.is_below(place), near.is_below(far)

  spec to_near = near.minus(place)
  spec to_far = far.minus(place)
  claim time.plus(to_near.times(pace)).is_below(time.plus(to_far.times(pace)))

  // Subtracting, multiplying and adding each keep the order.
  prove to_near.is_below(to_far) by {
    plus_undoes_minus(place, near)
    plus_keeps_order(place, to_near, to_far)
  }

  times_keeps_order(to_near, to_far, pace)
}

pub proof fn place_at_time(time: Ratio, place: Ratio, pace: Ratio, later: Ratio) {
  require pace != whole(0), not later.is_below(time)

  spec distance = later.minus(time).over(pace)
  spec reached = place.plus(distance)
  claim not reached.is_below(place) and time.plus(reached.minus(place).times(pace)) == later

  minus_undoes_plus(place, distance)
  times_undoes_over(later.minus(time), pace)
  plus_undoes_minus(time, later)
}

pub proof fn rounds_down_below_half(number: Ratio, limit: Int) {
  require limit >= 0
  claim (number.nearest() <= limit) == number.is_below(of(2 * limit + 1, 2))

  cross_multiply(number.top, number.bottom, 2 * limit + 1, 2)
}

pub proof fn stays_above_zero(a: Ratio, b: Ratio) {
  require a != whole(0), b != whole(0)
  claim a.times(b) != whole(0) and a.over(b) != whole(0)

  prove a.top > 0 and b.top > 0
}

// ## Playing faster by a factor

pub proof fn nothing_stays_nothing(time: Ratio, factor: Ratio) {
  claim time.plus(whole(0).over(factor)) == time

  cross_multiply(0, 1, 0, max(factor.top, 1))
}

pub proof fn scaled_parts_add_up(
  time: Ratio,
  done: Ratio,
  distance: Ratio,
  pace: Ratio,
  factor: Ratio,
) {
  require factor != whole(0)
  claim time.plus(done.over(factor)).plus(distance.times(pace.over(factor)))
    == time.plus(done.plus(distance.times(pace)).over(factor))

  times_before_over(distance, pace, factor)
  over_distributes(done, distance.times(pace), factor)
  plus_associates(time, done.over(factor), distance.times(pace).over(factor))
}

pub proof fn unscaled_parts_add_up(time: Ratio, done: Ratio, scaled: Ratio, more: Ratio) {
  claim time.plus(done).plus(scaled).plus(more) == time.plus(done.plus(more)).plus(scaled)

  plus_associates(time.plus(done), scaled, more)
  plus_associates(time.plus(done), more, scaled)
}

pub proof fn zero_adds_nothing(time: Ratio) { claim time.plus(whole(0)) == time }

pub proof fn no_time_is_left(from: Ratio, to: Ratio) {
  require not to.is_below(from)
  claim (to.minus(from) == whole(0)) == (from == to)

  plus_undoes_minus(from, to)
  zero_adds_nothing(from)
  minus_undoes_plus(from, whole(0))
}

pub proof fn factor_fills_the_time(length: Ratio, from: Ratio, to: Ratio) {
  spec factor = length.over(to.minus(from))

  require factor != whole(0)

  claim from.plus(length.over(factor)) == to

  allowed = to.minus(from)
  cross_multiply(0, 1, 0, length.bottom * allowed.top)
  is_of_its_terms(allowed)
  (top, bottom) = (length.top * allowed.bottom, length.bottom * allowed.top)
  quotient_rule(length.top, length.bottom, top, bottom)
  cross_multiply(length.top * bottom, length.bottom * top, allowed.top, allowed.bottom)
  plus_undoes_minus(from, to)
}

pub proof fn no_time_has_no_factor(length: Ratio, from: Ratio, to: Ratio) {
  claim if to.is_below(from) { to.minus(from) == whole(0) }
  claim length.over(whole(0)) == whole(0) and whole(0).is_below(of(1, 2))
}

proof fn times_before_over(a: Ratio, b: Ratio, c: Ratio) {
  require c != whole(0)
  claim a.times(b.over(c)) == a.times(b).over(c)

  is_of_its_terms(a)
  product_rule(a.top, a.bottom, b.top * c.bottom, b.bottom * c.top)
  quotient_rule(a.top * b.top, a.bottom * b.bottom, c.top, c.bottom)
}

proof fn over_distributes(a: Ratio, b: Ratio, c: Ratio) {
  require c != whole(0)
  claim a.over(c).plus(b.over(c)) == a.plus(b).over(c)

  is_of_its_terms(c)
  (top, bottom) = (a.top * b.bottom + b.top * a.bottom, a.bottom * b.bottom)
  sum_rule(a.top * c.bottom, a.bottom * c.top, b.top * c.bottom, b.bottom * c.top)
  quotient_rule(top, bottom, c.top, c.bottom)
  cross_multiply(
    a.top * c.bottom * (b.bottom * c.top) + b.top * c.bottom * (a.bottom * c.top),
    a.bottom * c.top * (b.bottom * c.top),
    top * c.bottom,
    bottom * c.top,
  )
}

proof fn times_distributes(a: Ratio, b: Ratio, c: Ratio) {
  claim a.times(c).plus(b.times(c)) == a.plus(b).times(c)

  is_of_its_terms(c)
  (top, bottom) = (a.top * b.bottom + b.top * a.bottom, a.bottom * b.bottom)
  sum_rule(a.top * c.top, a.bottom * c.bottom, b.top * c.top, b.bottom * c.bottom)
  product_rule(top, bottom, c.top, c.bottom)
  cross_multiply(
    a.top * c.top * (b.bottom * c.bottom) + b.top * c.top * (a.bottom * c.bottom),
    a.bottom * c.bottom * (b.bottom * c.bottom),
    top * c.top,
    bottom * c.bottom,
  )
}

proof fn plus_associates(a: Ratio, b: Ratio, c: Ratio) {
  claim a.plus(b).plus(c) == a.plus(b.plus(c))

  is_of_its_terms(a)
  sum_rule(a.top * b.bottom + b.top * a.bottom, a.bottom * b.bottom, c.top, c.bottom)
  sum_rule(a.top, a.bottom, b.top * c.bottom + c.top * b.bottom, b.bottom * c.bottom)
}

// ## Steps that those share

proof fn is_of_its_terms(a: Ratio) { claim a == of(a.top, a.bottom) }

proof fn plus_keeps_order(base: Ratio, a: Ratio, b: Ratio) {
  claim base.plus(a).is_below(base.plus(b)) == a.is_below(b)

  (a_top, a_bottom) = (base.top * a.bottom + a.top * base.bottom, base.bottom * a.bottom)
  (b_top, b_bottom) = (base.top * b.bottom + b.top * base.bottom, base.bottom * b.bottom)
  cross_multiply(a_top, a_bottom, b_top, b_bottom)
  scaling_keeps_sign(
    a_top * b_bottom - b_top * a_bottom,
    1,
    a.top * b.bottom - b.top * a.bottom,
    base.bottom * base.bottom,
  )
}

proof fn times_keeps_order(a: Ratio, b: Ratio, scale: Ratio) {
  require scale != whole(0), a.is_below(b)
  claim a.times(scale).is_below(b.times(scale))

  prove scale.top > 0

  cross_multiply(
    a.top * scale.top,
    a.bottom * scale.bottom,
    b.top * scale.top,
    b.bottom * scale.bottom,
  )
}

proof fn plus_undoes_minus(a: Ratio, b: Ratio) {
  require not b.is_below(a)
  claim a.plus(b.minus(a)) == b

  is_of_its_terms(a)
  (top, bottom) = (b.top * a.bottom - a.top * b.bottom, b.bottom * a.bottom)
  sum_rule(a.top, a.bottom, top, bottom)
  cross_multiply(a.top * bottom + top * a.bottom, a.bottom * bottom, b.top, b.bottom)
}

proof fn minus_undoes_plus(a: Ratio, b: Ratio) {
  claim not a.plus(b).is_below(a) and a.plus(b).minus(a) == b

  plus_undoes_minus(a, a.plus(b))
  plus_keeps_order(a, b, a.plus(b).minus(a))
}

proof fn times_undoes_over(a: Ratio, b: Ratio) {
  require b != whole(0)
  claim a.over(b).times(b) == a

  is_of_its_terms(a)
  product_rule(a.top * b.bottom, a.bottom * b.top, b.top, b.bottom)
  cross_multiply(a.top * b.bottom * b.top, a.bottom * b.top * b.bottom, a.top, a.bottom)
}

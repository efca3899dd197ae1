fn reads_as(text: Str, top: Int, bottom: Int) -> Bool {
  Fraction.parse(text) is some(number) and number.compare(Fraction(top, bottom)) == 0
}

test "whole numbers, decimals and fractions are read exactly" {
  expect reads_as("120", 120, 1)
  expect reads_as("93.75", 375, 4)
  expect reads_as("0.001", 1, 1000)
  expect reads_as("24000/1001", 24000, 1001)
}

test "anything else isn't a number" {
  text = each("", ".", "1.", ".5", "-1", "+1", "1/0", "1/", "/2", "1.5/2", "1.2.3", "1e3", " 1")
  expect Fraction.parse(text) is none
}

test "a half rounds up" {
  expect Fraction(1, 2).nearest_int() == 1
  expect Fraction(5, 2).nearest_int() == 3
  expect Fraction(2499, 1000).nearest_int() == 2
  expect Fraction(2).ceiling_int() == 2
  expect Fraction(2001, 1000).ceiling_int() == 3
  expect Fraction(Int.max_value()).plus(Fraction(1, 2)).nearest_int() is none
}

test "a long sum loses nothing" {
  var sum = Fraction(0)
  for n in 1..=300 { sum = sum.plus(Fraction(1, n)) }
  for n in 2..=300 {
    sum = sum.minus(Fraction(1, n)) else panic("the sum has this term")
  }

  expect sum.compare(Fraction(1)) == 0
}

test "a sum of like terms keeps their denominator" {
  var sum = Fraction(0)
  for _ in 0..100 { sum = sum.plus(Fraction(12_000, 1001)) }
  expect sum.bottom == Nat.from_u64(1001)
}

// A time with all of its digits, for putting lines in order.

// Instants are compared field by field. For a leap second, `second` is the one before. `fraction`
// has no zeros at its end, so its order as text is its order as a number.
pub type Instant { second: Moment, is_leap_second: Bool, fraction: List<u8> }

pub Instant is Ordered

pub fn Instant.new(second: Moment, is_leap_second: Bool, digits: [u8]) -> Instant {
  size = (digits.find_last_where(digit => digit != '0') else -1) + 1
  Instant { second, is_leap_second, fraction: digits[..size] }
}

test "fractions are compared as numbers, to their last digit" {
  fractions = ["", "0", "000", "001", "05", "1", "10", "100", "101", "49999", "5", "50", "50001"]
  (a, b) = (each(fractions), each(fractions))
  (first, second) = (Instant(Moment.epoch(), false, a), Instant(Moment.epoch(), false, b))
  expect (first < second) == (a.pad_end(5, '0') < b.pad_end(5, '0'))
  expect (first == second) == (a.pad_end(5, '0') == b.pad_end(5, '0'))
}

test "a leap second comes after all of the second before, and before the next minute" {
  midnight = Moment.epoch()
  expect Instant(midnight - 1s, false, "999") < Instant(midnight - 1s, true, "")
  expect Instant(midnight - 1s, true, "999") < Instant(midnight, false, "")
}

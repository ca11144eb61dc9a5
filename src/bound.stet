// A bucket's bound as a file gives it: milliseconds, to any number of decimal places.
import decimal

const places = 6

// The digits past a nanosecond are dropped. A duration is whole nanoseconds, so it's within this
// just if it's within the bound as written. A negative bound stays negative, however small.
pub data Bound { nanos: Int }

pub Bound is Shown {
  fn text(self) -> Text { decimal.text(@nanos, places) }
}

pub Bound is FromText {
  is_number = true
  misfit = "isn't a number, or is out of range"

  fn read(text: Str) -> Bound? { Bound { nanos: try nanos_in(try decimal.split(text)) } }
}

// Rounds down, or returns none if it's too large. This works on the digits, since a float could
// round up to the next nanosecond.
fn nanos_in(written: decimal.Written) -> Int? {
  var nanos = 0, digits_left = written.whole.size + written.exponent + places, is_cut = false
  for digits in [written.whole, written.fraction] {
    for digit in digits.bytes {
      if digits_left > 0 {
        nanos = try (try nanos.checked_mul(10)).checked_add(digit - '0')
        digits_left -= 1
      } else if digit != '0' {
        is_cut = true
      }
    }
  }

  if nanos > 0 {
    nanos = try nanos.checked_mul(try Int(10).checked_pow(digits_left))
  }

  if not written.is_negative { nanos } else if is_cut { -nanos - 1 } else { -nanos }
}

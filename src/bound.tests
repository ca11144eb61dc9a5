import ./histogram { Nanos }

fn nanos_of(text: Str) -> Int? { Bound.read(text)?.nanos }

test nanos_of {
  "1.0905077326652577"      => 1_090_507
  "0.30000000000000004"     => 300_000
  "0.29999999999999999999"  => 299_999
  "0.0000009"               => 0
  "2.5e3"                   => 2_500_000_000
  "1e-1000"                 => 0
  "0e99999999999999999999"  => 0
  "-0.0000000"              => 0
  "-0.0000001"              => -1
  "-1e-1000"                => -1
  "9223372036854.775807999" => Int.max_value()
  "9223372036854.775808"    => none
  "1e99999999999999999999"  => none
  "ten"                     => none
}

type Digit = Int where 0 <= it <= 9

test "whatever follows the sixth place is dropped, wherever an exponent puts the point" (
  nanos: Nanos,
  extra: List<Digit>,
  shift: u8,
) {
  digits = nanos.zero_pad(7) + extra.map(digit => "{digit}").join("")
  point = nanos.zero_pad(7).size - 6
  moved = 1 + Int(shift) % digits.size
  for text in [
    "{digits[..point]}.{digits[point..]}",
    "{digits[..moved]}.{digits[moved..]}0e{point - moved}",
  ] {
    expect nanos_of(text) == nanos
    expect nanos_of("-" + text).map(found => found < 0) == digits.bytes.any(digit => digit != '0')
  }
}

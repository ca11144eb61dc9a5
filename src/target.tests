fn nanos_of(text: Str) -> Int? { Target.read(text)?.nanos }

test nanos_of {
  "250ms"                   => 250_000_000
  "1000ms"                  => 1_000_000_000
  "0.5s"                    => 500_000_000
  "0ms"                     => 0
  "007.50ms"                => 7_500_000
  "0.000001ms"              => 1
  "0.000000001s"            => 1
  "1.00000000000000000000s" => 1_000_000_000
  "9223372036.854775807s"   => Int.max_value()
  "9223372036.854775808s"   => none
  "0.0000001ms"             => none
  "1.0000000001s"           => none
}

test "only plain digits and then ms or s are a target" {
  texts = [
    "",
    "s",
    "ms",
    "250",
    "fast",
    "-5ms",
    "-0s",
    "+5ms",
    "1e3ms",
    "1.e3ms",
    ".5s",
    "5.s",
    ".s",
    "1.2.3s",
    "1.0.0s",
    "1.-5s",
    "1,000ms",
    "1_000ms",
    "250 ms",
    " 250ms",
    "250ms ",
    "250MS",
    "250us",
    "5m",
    "1m5s",
    "5mss",
    "0x10s",
    "٥s",
  ]

  expect nanos_of(each(texts)) is none
}

test "every duration can be given in either unit" (nanos: Nanos) {
  expect nanos_of("{nanos / 1_000_000}.{(nanos % 1_000_000).zero_pad(6)}ms") == nanos
  expect nanos_of("{nanos / 1_000_000_000}.{(nanos % 1_000_000_000).zero_pad(9)}s") == nanos
  expect nanos_of("{Target { nanos }}") == nanos
}

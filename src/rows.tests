// Which rows the map has when the bounds change during the day.
import ./histogram { Count, Histogram, Nanos }
import ./viewer { Line, Viewer }

const coarse: List<Nanos> = [10, 25, 50, 100, 250, 500, 1000, 2500].map(it => Nanos(it * 1_000_000))

// Eight to each doubling from 1ms, to three decimals.
fn fine() -> List<Nanos> {
  List.filled_by(
    105,
    i => 1000 * (1000.0 * F64(2).pow(F64(i) / 8.0)).round().to_int_clamped(0, 9_000_000),
  )
}

// Each of `bands` is a duration, and how many requests took that long.
fn recorded_on(bounds: [Nanos], bands: [(Nanos, Count)]) -> Histogram {
  var counts = List<Count>.filled(bounds.size + 1, 0)
  for (took, count) in bands { counts[bounds.count(bound => bound < took)] += count }
  Histogram.of(bounds, counts) catch flaw { panic("{flaw.message}") }
}

test "both parts of a day show both bands, whichever has the finer bounds and however long it is" {
  (hour, is_fine_first) = (each(13, 11, 1, 23), each(false, true))
  parts =
    [coarse, fine()].map(bounds => recorded_on(bounds, [(20_000_000, 900), (700_000_000, 100)]))
  lines = List.filled_by(1440, minute => Line {
    server: "web-1",
    minute: minute - 9 * 60,
    histogram: parts[if (minute < 60 * hour) == is_fine_first { 1 } else { 0 }],
  })

  var viewer = Viewer(lines)
  screen = viewer.press("")
  expect screen.lines()[0].contains("1,440,000 requests  30 min/column")

  map = screen.lines()[2..15].map(line => (line.cut_text("│").1 else "").pad_end(48).char_list())
  for x in 0..48 {
    expect map.map(line => "{line[x]}").join("").words().count() == 2
  }
}

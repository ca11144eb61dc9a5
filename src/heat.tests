import ./histogram { Count }

// All that shows of a cell. Its other color is only for a cursor or an outline on top of it.
fn look_of(paint: tui.Run) -> (Text, tui.Color) { (paint.text, paint.style.background) }

// Where this many requests are on the legend's scale, or none if they look like nothing on it.
fn step_of(palette: Palette, load: Int, peak: Int) -> Int? {
  palette.scale().find_where(step => look_of(step) == look_of(palette.paint(heat_of(load, peak))))
}

test "one request shows beside any number, and the busiest cell ends the scale" (peak: Count) {
  palette = each(Palette.all)
  busiest = max(peak, 1)
  expect step_of(palette, 1, busiest) is not none
  expect step_of(palette, busiest, busiest) == palette.scale().size - 1
}

test "no report, no requests and each step of the scale all look different" {
  palette = each(Palette.all)
  paints = [palette.paint(:no_report), palette.paint(:no_requests)] + palette.scale()
  expect paints.all(paint => paints.count(other => look_of(other) == look_of(paint)) == 1)
}

test "the scale is logarithmic" {
  expect [8, 10, 100, 1000, 10_000].filter_map(load => step_of(:shades, load, 99_999))
    == [0, 1, 2, 3, 4]
}

test "a busier cell is never further down the scale" (a: u32, b: u32, c: u32) {
  palette = each(Palette.all)
  loads = [a, b, c].map(load => Int(load) + 1).sorted()
  steps = loads.filter_map(load => step_of(palette, load, loads[2]))
  expect steps.size == 3 and steps.is_sorted()
}

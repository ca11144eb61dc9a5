// Types random keys at random window sizes, and checks each screen against the raw requests. The
// app only says what's framed and which cells are in view.
import random
import extra/term_ui as ui
import ./app { App }
import ./histogram { Band, any_duration }
import ./labels
import ./raw_requests {
  Served, band_text, durations_in, loaded, made_up, served_in, shared_edges, span_text, widened,
}
import ./view

const keys: List<Text> = [
  "h", "j", "k", "l", "H", "L", "+", "-", "[", "]", "0", " ", "a", "n", "p", "\r", "\x1b", "\x1b[H",
  "\x1b[F",
]

// At this width and above, nothing may be cut short.
const full_width = 100

// Calls `check` with the screen's lines after each of 25 keys or resizes.
fn play(seed: u64, check: fn([Served], App, [Text], Int)) {
  served = made_up(seed)
  var rng = random.new(~seed), app = App.new(loaded(served)), width = full_width
  var session = ui.Session.new((width, 24))
  for _ in 0..25 {
    frame = session.render((edit provider) => with ui.View = edit provider {
      view.show(edit app, :shades)
    })

    check(
      served,
      app,
      frame.runs().map(line => line.map(run => run.text).join("").trim_end()),
      width,
    )
    if rng.chance(0.15) {
      width = if rng.chance(0.4) { full_width } else { rng.between(10, full_width) }
      session.resize((width, rng.between(13, 30)))
    } else {
      session.send_keys(keys[rng.below(keys.size)], uses_alt: false)
    }
  }
}

// Whether `shown` is `whole`, or else the start of it and an ellipsis, in a narrow window.
fn says(shown: Str, whole: Str, width: Int) -> Bool {
  shown == whole
    or (width < full_width and shown.strip_suffix("…") is some(start) and whole.starts_with(start))
}

fn requests_text(count: Int) -> Text {
  "{count.with_commas()} request{if count == 1 { "" } else { "s" }}"
}

// The one shared bucket that the true percentile is in.
fn percentile_text(served: [Served], band: Band, permille: Int) -> Text {
  durations = durations_in(served, band)
  if durations.is_empty() { return "none" }
  took = durations[(durations.size * permille).ceil_div(1000) - 1]
  band_text(widened(Band { above: took - 1, up_to: took }, shared_edges(served)))
}

// The cells of the table under the count, line by line.
fn expected_table(served: [Served], band: Band, subject: Str) -> List<List<Text>> {
  var lines: List<List<Text>> = [["In {subject}", "All durations"]]
  for (name, permille) in [("p50", 500), ("p90", 900), ("p99", 990), ("p99.9", 999)] {
    lines.push([
      name,
      percentile_text(served, band, permille),
      percentile_text(served, any_duration, permille),
    ])
  }

  counts =
    served.group_by(it => it.server).map((server, own) => (durations_in(own, band).size, server))
  ranking = counts.filter(it => it.0 > 0).sorted_by(it => (-it.0, it.1[..]))
  if ranking.size > 0 {
    lines[0].append(["Top {min(ranking.size, 4)} of {ranking.size}", "Requests", "Share"])
  }

  for at, (count, server) in ranking.first_items(4) {
    lines[at + 1].append([
      server,
      count.with_commas(),
      labels.share(count, durations_in(served, band).size),
    ])
  }

  lines
}

// A narrow window may lose the last of the cells.
fn has_cells(line: Str, cells: [Text], width: Int) -> Bool {
  shown = line.split_text("  ").map(cell => cell.trim()).filter(cell => not cell.is_empty())
  (shown.size == cells.size or (width < full_width and shown.size < cells.size))
    and every at, cell in shown { says(cell, cells[at], width) }
}

fn check_details(all_served: [Served], app: App, screen: [Text], width: Int) {
  lines = screen.last_items(7)
  served = served_in(all_served, app.patch.span)
  (subject, span) = (if app.is_framing() { "frame" } else { "cell" }, span_text(app.patch.span))
  if served.is_empty() {
    expect says(lines[0], "No server reported in this {subject}: {span}", width)
    expect lines[1..6].all(line => line.is_empty())
    return
  }

  band = widened(app.patch.band, shared_edges(served))
  count = durations_in(served, band).size
  share = labels.share(count, durations_in(served, any_duration).size)
  note = if band == app.patch.band { "" } else { " (widened)" }
  expect says(
    lines[0],
    "{requests_text(count)} ({share}) in {subject}: {band_text(band)}{note}, {span}",
    width,
  )

  for at, cells in expected_table(served, band, subject) {
    // A table that doesn't fit also has an ellipsis of its own, in its last corner.
    expect has_cells(lines[at + 1], cells, width)
      or (at == 4 and has_cells(lines[5].trim_suffix("…"), cells, width))
  }
}

test "the count, the ranges and the servers on the screen are the true ones" (seed: u64) {
  play(seed, check_details)
}

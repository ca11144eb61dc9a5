// Types random keys at random window sizes, and checks each screen against the raw requests. The
// app only says what's framed and which cells are in view.
import random
import ./app { App, Command, Room }
import ./grid
import ./helpers { Millis, recorded, reports_from }
import ./histogram { Band, Bucket, Nanos, any_duration, bottom, top }
import ./labels
import ./patch { Patch, Summary, summarize }
import ./raw_requests {
  Served, all_edges, band_text, durations_in, edge_text, made_up, served_in, shared_edges,
  span_text, stamp, timeline_from, widened,
}
import ./screen_helpers { Screen, Viewer }
import ./timeline { Report, Span, Timeline }

const keys: List<Text> = [
  "h", "j", "k", "l", "H", "L", "+", "-", "[", "]", "0", " ", "a", "n", "p", "\r", "\x1b", "\x1b[H",
  "\x1b[F", "u",
]

// At this width and above, nothing may be cut short.
const full_width = 100

// Calls `check` with the screen after each of 25 keys or resizes, before some of which
// servers are hidden or shown. It's given the requests of just the shown servers.
fn play(seed: u64, check: fn([Served], App, Screen, Int)) {
  served = made_up(seed)
  var rng = random.new(~seed), width = full_width
  var viewer = Viewer.of(timeline_from(served), (width, 24))
  minutes = served.map(it => it.minute)
  expect viewer.app.loaded.span()
    == Span { start: minutes.min() else 0, end: (minutes.max() else 0) + 1 }

  for _ in 0..25 {
    screen = viewer.draw()
    check(served.filter(it => viewer.app.shown_servers().has(it.server)), viewer.app, screen, width)
    if rng.chance(0.1) {
      _ = viewer.app.show_only(viewer.app.is_shown.map(_ => rng.chance(0.7)))
    }

    if rng.chance(0.15) {
      width = if rng.chance(0.4) { full_width } else { rng.between(10, full_width) }
      viewer.session.resize((width, rng.between(13, 30)))
    } else {
      viewer.send(keys[rng.below(keys.size)])
    }
  }
}

// Whether `shown` is `whole`, or else the start of it and an ellipsis, in a narrow window.
fn says(shown: Str, whole: Str, width: Int) -> Bool {
  shown == whole
    or (width < full_width and shown.strip_suffix("…") is some(start) and whole.starts_with(start))
}

fn requests_text(count: Int) -> Text {
  "{count.with_commas()} request{if count == 1 { "" } else { "s" }}"
}

// The one shared bucket that the true percentile is in.
fn percentile_text(served: [Served], band: Band, permille: Int) -> Text {
  durations = durations_in(served, band)
  if durations.is_empty() { return "none" }
  took = durations[(durations.size * permille).ceil_div(1000) - 1]
  band_text(widened(Band { above: took - 1, up_to: took }, shared_edges(served)))
}

// The cells of the table under the count, line by line.
fn expected_table(served: [Served], band: Band, subject: Str) -> List<List<Text>> {
  var lines: List<List<Text>> = [["In {subject}", "All durations"]]
  for (name, permille) in [("p50", 500), ("p90", 900), ("p99", 990), ("p99.9", 999)] {
    lines.push([
      name,
      percentile_text(served, band, permille),
      percentile_text(served, any_duration, permille),
    ])
  }

  counts =
    served.group_by(it => it.server).map((server, own) => (durations_in(own, band).size, server))
  ranking = counts.filter(it => it.0 > 0).sorted_by(it => (-it.0, it.1[..]))
  if ranking.size > 0 {
    lines[0].append(["Top {min(ranking.size, 4)} of {ranking.size}", "Requests", "Share"])
  }

  for at, (count, server) in ranking.first_items(4) {
    lines[at + 1].append([
      server,
      count.with_commas(),
      labels.share(count, durations_in(served, band).size),
    ])
  }

  lines
}

// A narrow window may lose the last of the cells.
fn has_cells(line: Str, cells: [Text], width: Int) -> Bool {
  shown = line.split_text("  ").map(cell => cell.trim()).filter(cell => not cell.is_empty())
  (shown.size == cells.size or (width < full_width and shown.size < cells.size))
    and every at, cell in shown { says(cell, cells[at], width) }
}

fn check_details(all_served: [Served], app: App, screen: Screen, width: Int) {
  lines = screen.details_table()
  served = served_in(all_served, app.patch.span)
  (subject, span) = (if app.is_framing() { "frame" } else { "cell" }, span_text(app.patch.span))
  if served.is_empty() {
    expect says(screen.count_line(), "No server reported in this {subject}: {span}", width)
    expect lines.all(line => line.is_empty())
    return
  }

  band = widened(app.patch.band, shared_edges(served))
  count = durations_in(served, band).size
  share = labels.share(count, durations_in(served, any_duration).size)
  note = if band == app.patch.band { "" } else { " (widened)" }
  expect says(
    screen.count_line(),
    "{requests_text(count)} ({share}) in {subject}: {band_text(band)}{note}, {span}",
    width,
  )

  for at, cells in expected_table(served, band, subject) {
    // A table that doesn't fit also has an ellipsis of its own, in its last corner.
    expect has_cells(lines[at], cells, width)
      or (at == lines.size - 1 and has_cells(lines[at].trim_suffix("…"), cells, width))
  }
}

test "the count, the ranges and the servers on the screen are the true ones" (seed: u64) {
  play(seed, check_details)
}

// The line about the target, from the requests of the shown servers in the patch's minutes.
fn over_text(served: [Served], target: Nanos) -> Text {
  if served.is_empty() { return "" }
  durations = durations_in(served, any_duration)
  over = durations.count(took => took > target)

  // Unless the target is a shared boundary, the counts can't place the requests in its bucket.
  edges = shared_edges(served)
  bucket = widened(Band { above: target - 1, up_to: target }, edges)
  unsure = if edges.has(target) { List<Int>() } else { durations_in(served, bucket) }
  ends = [over - unsure.count(took => took > target), over + unsure.count(took => took <= target)]

  var counts = ends.map(count => count.with_commas())
  var shares = ends.map(count => labels.share(count, durations.size))
  counts.dedup()
  shares.dedup()
  all = requests_text(durations.size)
  "Over {labels.duration(target)}: {counts.join("–")} of {all} ({shares.join("–")})"
}

test "a target adds a true line, and changes nothing else, whatever keys are typed" (seed: u64) {
  served = made_up(seed)
  var rng = random.new(~seed)

  // It's on a boundary, or a nanosecond to either side.
  target = max(all_edges[rng.between(1, all_edges.size - 2)] + rng.between(-1, 1), 0)
  (width, height) =
    (if rng.chance(0.5) { full_width } else { rng.between(10, 80) }, rng.between(13, 30))
  var ours = Viewer.of(timeline_from(served), (width, height + 1), target)
  var theirs = Viewer.of(timeline_from(served), (width, height))
  for _ in 0..25 {
    screen = ours.draw()
    expect screen.without_target() == theirs.draw()

    names = ours.app.shown_servers()
    shown = served_in(served, ours.app.patch.span).filter(it => names.has(it.server))
    expect says(screen.target_line(), over_text(shown, target), width)

    if rng.chance(0.1) {
      is_shown = ours.app.is_shown.map(_ => rng.chance(0.7))
      expect ours.app.show_only(is_shown) == theirs.app.show_only(is_shown)
    }

    key = keys[rng.below(keys.size)]
    ours.send(key)
    theirs.send(key)
  }
}

// The map as it's drawn, from the top down and without the duration axis.
data Drawn { lines: List<List<Char>>, bands: List<Band>, spans: List<Span> }

// Reads the map off the screen, and checks that its axes name the rows and columns that are in
// view.
fn read_map(app: App, screen: Screen, width: Int) -> Drawn {
  gutter = width - app.room.columns
  lines = screen.map().map(line => line.pad_end(width).char_list())

  // A row's label is on its first line.
  var bands = List<Band>(), row = app.first_row + app.shown_row_count()
  for line in lines {
    label = text_of(line[..gutter - 1])
    if not label.is_blank() {
      row -= 1
      expect label.trim() == row_text(app.rows.band_of(row))
    }

    bands.push(app.rows.band_of(row))
  }

  expect row == app.first_row

  columns = app.shown_columns()
  cell_width = app.room.columns / columns.count
  spans = List.filled_by(columns.count * cell_width, x => {
    start = columns.start + x / cell_width * columns.step
    Span { start, end: start + columns.step }
  })

  axis = screen.time_axis().char_list()
  for x, glyph in axis {
    if glyph != '└' { continue }
    minute = spans[x - gutter].start
    expect text_of(axis[x + 1..]).starts_with(if minute == 0 { "Jan 1" } else { stamp(minute).1 })
  }

  expect (lines[0][gutter - 1] == '▲') == (bands[0].up_to != top)
  expect (lines[lines.size - 1][gutter - 1] == '▼') == (bands[bands.size - 1].above != bottom)
  expect axis.has('◀') == (spans[0].start > app.loaded.span().start)
  expect axis.has('▶') == (spans[spans.size - 1].end < app.loaded.span().end)

  Drawn { lines: lines.map(line => copy line[gutter..]), bands, spans }
}

fn text_of(chars: [Char]) -> Text { chars.map(glyph => "{glyph}").join("") }

fn row_text(band: Band) -> Text {
  if band.up_to != top { return "≤{edge_text(band.up_to)}" }
  if band.above == bottom { "any" } else { ">{edge_text(band.above)}" }
}

// The requests per row in the block that each row is part of, or none where no server reported.
fn true_loads(all_served: [Served], span: Span, rows: [Band]) -> List<Int?> {
  served = served_in(all_served, span)
  if served.is_empty() { return List<Int?>.filled(rows.size, none) }
  edges = shared_edges(served).filter(edge => edge == bottom or rows.any(row => row.up_to == edge))
  rows.map(row => {
    block = widened(row, edges)
    height = rows.count(other => block.above < other.up_to <= block.up_to)
    some(durations_in(served, block).size.ceil_div(height))
  })
}

const shades = " .░▒▓█".char_list()
const outline = "□┬┴├┤┌┐└┘─│".char_list()

fn check_cells(served: [Served], app: App, screen: Screen, width: Int) {
  drawn = read_map(app, screen, width)
  rows = List.filled_by(app.rows.count(), row => app.rows.band_of(row))
  var shade_of = Map<Int, Int>(), peak = 0, loads = List<Int?>()
  for x, span in drawn.spans {
    if x == 0 or span != drawn.spans[x - 1] { loads = true_loads(served, span, rows) }
    for load in loads { peak = max(peak, load else 0) }
    for y, band in drawn.bands {
      glyph = drawn.lines[y][x]
      if glyph == '+' or outline.has(glyph) { continue }
      load = loads[rows.find(band) else panic("it's one of the rows")]
      expect (glyph == '/') == (load is none) and (glyph == ' ') == (load == 0)
      if load is some(count) {
        shade = shades.find(glyph) else panic("{glyph} isn't a shade")
        expect shade_of.get_or_insert(count, shade) == shade
      }
    }
  }

  // A busier cell is never fainter, and the scale ends at the busiest.
  expect shade_of.keys().sorted().map(count => shade_of[count]).is_sorted()
  expect peak == 0 or (shade_of.get(peak) else 5) == 5
  legend = screen.legend()
  expect legend.starts_with("{min(peak, 1)} .░▒▓█ {peak.with_commas()} per cell")
    or (width < 25 and legend.ends_with("…"))

  shown = Span {
    start: max(drawn.spans[0].start, app.loaded.span().start),
    end: min(drawn.spans[drawn.spans.size - 1].end, app.loaded.span().end),
  }

  count = durations_in(served_in(served, shown), any_duration).size
  step = labels.step(drawn.spans[0].end - drawn.spans[0].start)
  (chosen, all) = (served.group_by(it => it.server).size, app.loaded.servers.size)
  servers = if chosen == all { "" } else { "{chosen} of {all} servers  " }
  expect says(
    screen.heading(),
    "{servers}{span_text(shown)} UTC  {requests_text(count)}  {step}/column",
    width,
  )
}

test "the heading, the axes and each cell's shade are true to the requests" (seed: u64) {
  play(seed, check_cells)
}

fn overlap(a: Span, b: Span) -> Bool { max(a.start, b.start) < min(a.end, b.end) }

fn check_overlays(all_served: [Served], app: App, screen: Screen, width: Int) {
  drawn = read_map(app, screen, width)
  served = served_in(all_served, app.patch.span)
  band = if served.is_empty() {
    app.patch.band
  } else {
    widened(app.patch.band, shared_edges(served))
  }

  in_span = drawn.spans.map(span => overlap(span, app.patch.span))
  in_band = drawn.bands.map(row => row.above < band.up_to and band.above < row.up_to)
  expect drawn.lines.sum(line => line.count(glyph => glyph == '+')) == 1

  for y, line in drawn.lines {
    for x, span in drawn.spans {
      if line[x] == '+' {
        expect in_span[x] and in_band[y]
        if not app.is_framing() {
          expect app.patch.band == drawn.bands[y] and app.patch.span == app.trimmed(span)
        }

        continue
      }

      // A side that's scrolled out of view is left open.
      is_side = (x == 0 or not in_span[x - 1]) and span.start <= app.patch.span.start
        or (x == in_span.size - 1 or not in_span[x + 1]) and span.end >= app.patch.span.end
        or (y == 0 or not in_band[y - 1]) and drawn.bands[y].up_to >= band.up_to
        or (y == in_band.size - 1 or not in_band[y + 1]) and drawn.bands[y].above <= band.above
      expect outline.has(line[x]) == (app.is_framing() and in_span[x] and in_band[y] and is_side)
    }
  }

  marks = screen.marks().pad_end(width).char_list()[width - app.room.columns..]
  too_coarse = all_served
    .group_by(it => it.minute)
    .filter(
      (_, own) => own.any(it => it.durations.size > 0)
        and shared_edges(own).count(edge => edge != bottom and edge != top) < 2
    )
    .keys()
  for x, span in drawn.spans {
    expect (marks[x] == '━') == app.periods.any(period => overlap(period.span, span))
    expect (marks[x] == '?') == (marks[x] != '━' and too_coarse.any(minute => span.holds(minute)))
  }

  if width == full_width and app.periods.is_empty() {
    expect screen.legend().ends_with(if too_coarse.is_empty() { ": none" } else { ": can't tell" })
  }
}

test "the cursor and the outline are on what's counted, and the marks are over the splits" (
  seed: u64,
) {
  play(seed, check_overlays)
}

test "with servers hidden, the rows, periods and figures are those of loading only the others" (
  seed: u64,
) {
  served = made_up(seed)
  var rng = random.new(~seed), ours = App.new(timeline_from(served))
  room = Room { columns: 70, rows: rng.between(2, 14) }
  ours.resize(room)
  for _ in 0..10 {
    ours.apply(rng.choice(Command.all) else panic("there's a choice"))
  }

  is_shown = ours.is_shown.map(_ => rng.chance(0.7))
  expect ours.show_only(is_shown) == is_shown.has(true)
  if is_shown.has(false) and is_shown.has(true) {
    var theirs = App.new(timeline_from(served.filter(it => ours.shown_servers().has(it.server))))
    theirs.resize(room)
    expect ours.rows == theirs.rows and ours.periods == theirs.periods
    expect ours.summary.map(it => it.value) == summarize(theirs.timeline, ours.patch)
    expect grid.cells(ours.timeline, ours.columns, ours.rows)
      == grid.cells(theirs.timeline, ours.columns, theirs.rows)
  }
}

// What the list's keys have chosen, by name. `order` counts the presses of Tab.
data Choices { hidden: List<Text> = [], search: Text = "", order: Int = 0, selected: Text = "" }

// The cells of each of the list's rows.
fn expected_rows(all_served: [Served], patch: Patch, choices: Choices) -> List<List<Text>> {
  served = served_in(all_served, patch.span).filter(it => not choices.hidden.has(it.server))
  band = if served.is_empty() { patch.band } else { widened(patch.band, shared_edges(served)) }
  busy = served.filter(it => it.durations.size > 0).group_by(it => it.server).values()
  common =
    shared_edges([]).filter(edge => 2 * busy.count(own => shared_edges(own).has(edge)) >= busy.size)

  var rows = List<(F64, Text, List<Text>)>()
  for name in all_served.group_by(it => it.server).keys() {
    if not name.contains(choices.search) { continue }
    if choices.hidden.has(name) {
      rows.push((-2.0, name, [name, "hidden"]))
      continue
    }

    own = served.filter(it => it.server == name)
    (count, total) = (durations_in(own, band).size, durations_in(own, any_duration).size)
    lacks = common.count(edge => not shared_edges(own).has(edge))
    values = [F64(count), if total == 0 { -1.0 } else { F64(count) / F64(total) }, F64(lacks)]
    cells: List<Text> = [
      name,
      count.with_commas(),
      labels.share(count, durations_in(served, band).size),
      if total == 0 { "none" } else { labels.share(count, total) },
      percentile_text(own, any_duration, 990),
      "{lacks}",
    ]

    rows.push((values[choices.order % 3], name, cells))
  }

  rows.sorted_by(row => (-row.0, row.1[..])).map(row => row.2)
}

// `listed` is the rows' names before the key, and `all` is every server's.
fn Choices.press(edit self, key: Str, listed: [Text], all: [Text]) {
  row = listed.find(@selected)
  chosen = listed.filter(name => name == @selected)
  var hidden = @hidden
  match key {
    "j" | "k" => if row is some(at) {
      @selected = listed.get(if key == "j" { at + 1 } else { at - 1 }) else @selected
    }
    "\t" => @order += 1
    "x" => hidden = all.filter(name => @hidden.has(name) != chosen.has(name))
    "o" => hidden = all.filter(name => not chosen.has(name))
    "X" => hidden = all.filter(name => @hidden.has(name) or listed.has(name))
    "O" => hidden = all.filter(name => not listed.has(name))
    "u" => hidden = []
    else => @search = key.trim_prefix("/").trim_suffix("\r")
  }

  if hidden.size < all.size { @hidden = hidden }
}

const list_keys: List<Text> = [
  "j", "j", "k", "\t", "\t", "x", "x", "o", "X", "O", "u", "/\r", "/web-1\r", "/a\r", "/z\r",
]

test "the list's rows, order and selection are the true ones, whatever keys are typed" (seed: u64) {
  served = made_up(seed)
  var rng = random.new(~seed), choices = Choices {}
  var viewer = Viewer.of(timeline_from(served), (full_width, 24))
  for _ in 0..8 { viewer.send(keys[rng.below(keys.size)]) }

  viewer.send("s")
  for _ in 0..15 {
    screen = viewer.draw()
    rows = expected_rows(served, viewer.app.patch, choices)
    listed = rows.map(cells => cells[0])
    if not listed.has(choices.selected) { choices.selected = listed.first() else choices.selected }
    lines = screen.list_rows()
    expect screen.above_list().size == 3 and lines.size == rows.size
    for at, line in lines {
      expect has_cells(line[1..], rows[at], full_width)
      expect line.starts_with(">") == (listed[at] == choices.selected)
    }

    key = list_keys[rng.below(list_keys.size)]
    choices.press(key, listed, viewer.app.loaded.servers)
    viewer.send(key)
  }
}

// A server that has nothing to report, somewhere in the made-up minutes.
data Idle { at: u8, bounds: List<Millis> }

test "idle servers change no count, range or period, whatever keys are typed" (
  seed: u64,
  idlers: [Idle; 20],
) {
  plain = timeline_from(made_up(seed))
  whole = plain.span()
  var reports = reports_from(plain)
  for idle in idlers {
    reports.insert(Int(idle.at) % (reports.size + 1), Report {
      minute: whole.start + Int(idle.at) % whole.size(),
      server: plain.servers.size,
      histogram: recorded(idle.bounds, []),
    })
  }

  var ours = App.new(plain), theirs = App.new(Timeline.new(plain.servers + ["idle"], reports))
  var rng = random.new(~seed)
  expect ours.periods == theirs.periods
  for _ in 0..25 {
    expect figures_of(ours) == figures_of(theirs)
    command = rng.choice(Command.all) else panic("there's a choice")
    ours.apply(command)
    theirs.apply(command)
  }
}

// The map's blocks and the patch's details, without those that have no requests.
fn figures_of(app: App) -> (Patch, List<List<Bucket>>, Summary?) {
  cells = grid.cells(app.timeline, app.columns, app.rows)
  blocks = cells.map(column => column.blocks.filter(block => block.count > 0))
  summary = summarize(app.timeline, app.patch)
  (app.patch, blocks, if summary?.merged.total() == 0 { none } else { summary })
}

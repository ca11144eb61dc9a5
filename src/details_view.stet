// Shows the count, the percentiles and the top servers of the frame, or of the cursor's cell.
import extra/term_ui as ui
import extra/tui { Run, Style }
import ./app { App }
import ./histogram { Band, Nanos, Permille }
import ./labels
import ./patch { Summary }

const percentiles: List<(Text, Permille)> = [
  ("p50", 500),
  ("p90", 900),
  ("p99", 990),
  ("p99.9", 999),
]

pub fn height(target: Nanos?) -> Int {
  percentiles.size + if target is none { 2 } else { 3 }
}

const bold = Style { bold: true }
const heading = Style { dim: true }

// Most ranges fit in this, so the table holds still as the cursor moves.
const range_width = 13
const gap = 2

// The widths to try for ranges that leave the servers too little room.
const shorter_widths = [19, 17, 15, range_width]

// `width` is the window's.
pub fn show(app: App, width: Int, target: Nanos?) {
  ui.column(height: :fixed(height(target)), () => {
    show_count(app, wraps: false)
    summary = app.summary else return
    if target is some(limit) { ui.label(over_target(summary, limit)) }
    details = fitted_table(app, summary, width)
    ui.row(gap: gap, () => {
      // In a narrow window, the servers give way to the ranges.
      for column in details.ranges { column.show(:fixed(column.width())) }
      for column in details.servers { column.show(:fit) }
    })
  })
}

fn subject_of(app: App) -> Str {
  if app.is_framing() { "frame" } else { "cell" }
}

// Names the patch, and gives its count.
pub fn show_count(app: App, wraps: Bool) { ui.styled_text(runs: count_runs(app), wraps: wraps) }

fn count_runs(app: App) -> List<Run> {
  (subject, span) = (subject_of(app), labels.span(app.patch.span))
  summary = app.summary else return [Run { text: "No server reported in this {subject}: {span}" }]
  framed = summary.framed
  share = labels.share(framed.count, summary.merged.total())
  [
    Run { text: labels.requests(framed.count), style: bold },
    Run { text: " ({share}) in {subject}: {labels.band(framed.band)}" },
    Run { text: if framed.band == app.patch.band { "" } else { " (widened)" }, style: heading },
    Run { text: ", {span}" },
  ]
}

fn over_target(summary: Summary, target: Nanos) -> Text {
  (over, all) = (summary.overall_count_over(target), summary.merged.total())
  count = labels.range(over.fewest.with_commas(), over.most.with_commas())
  share = labels.range(labels.share(over.fewest, all), labels.share(over.most, all))
  "Over {labels.duration(target)}: {count} of {labels.requests(all)} ({share})"
}

// `servers` has the names and then their figures, or nothing if the patch has no requests.
data Table { ranges: List<Column>, servers: List<Column> }

// The ranges are exact if the table fits, and otherwise lose digits until it does.
fn fitted_table(app: App, summary: Summary, width: Int) -> Table {
  var fitted = table_of(app, summary, width, range => labels.band(range))
  for shorter in shorter_widths {
    if fitted.fits(width) { break }
    fitted = table_of(app, summary, width, range => labels.band_within(range, shorter))
  }

  fitted
}

// Whether every figure is whole, and the names can be told apart.
fn Table.fits(self, width: Int) -> Bool {
  room_for(@ranges) + room_for(@servers) - gap <= width
    and (@servers.is_empty() or Set.of(@servers[0].cells).size == @servers[0].cells.size)
}

fn table_of(app: App, summary: Summary, width: Int, write: fn(Band) -> Text) -> Table {
  ranges: List<Column> = [
    Column { title: "", cells: percentiles.map(((name, _)) => name) },
    range_column(
      "In {subject_of(app)}",
      permille => summary.framed_percentile(permille).map(write),
    ),
    range_column("All durations", permille => summary.overall_percentile(permille).map(write)),
  ]

  Table { servers: server_columns(summary, app.shown_servers(), width - room_for(ranges)), ranges }
}

fn range_column(title: Str, range_of: fn(Permille) -> Text?) -> Column {
  ranges = percentiles.map(((_, permille)) => range_of(permille) else "none")
  Column { title, cells: ranges, min_width: range_width }
}

// The names get the room that the figures leave.
fn server_columns(summary: Summary, fleet: [Text], room: Int) -> List<Column> {
  top = summary.contributions.first_items(percentiles.size)
  if top.is_empty() { return [] }
  shares = top.map(it => labels.share(it.count, summary.framed.count))
  figures: List<Column> = [
    Column { title: "Requests", cells: top.map(it => it.count.with_commas()), align: :right },
    Column { title: "Share", cells: shares, align: :right },
  ]

  title = "Top {top.size} of {summary.contributions.size}"
  name_width = max(room - room_for(figures), title.size)
  [Column { title, cells: top.map(it => labels.server(it.server, fleet, name_width)) }] + figures
}

data Column { title: Text, cells: List<Text>, align: ui.Align = :left, min_width: Size = 0 }

fn Column.width(self) -> Size {
  widest = @cells.map(cell => tui.display_width(cell)).max() else 0
  max(widest, max(tui.display_width(@title), @min_width))
}

// This counts a gap beside each.
fn room_for(columns: [Column]) -> Int { columns.sum(column => column.width() + gap) }

fn Column.show(self, width: ui.Length) {
  ui.column(width: width, () => {
    ui.label(@title, style: heading, align: @align)
    for cell in @cells { ui.label(cell, align: @align) }
  })
}

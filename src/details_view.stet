// Shows the count, the percentiles and the top servers of the frame, or of the cursor's cell.
import extra/term_ui as ui
import extra/tui { Run, Style }
import ./app { App }
import ./histogram { Band, Permille }
import ./labels
import ./patch { Summary }

const percentiles: List<(Text, Permille)> = [
  ("p50", 500),
  ("p90", 900),
  ("p99", 990),
  ("p99.9", 999),
]

pub const height = 2 + percentiles.size

const bold = Style { bold: true }
const heading = Style { dim: true }

// Most ranges fit in this, so the table holds still as the cursor moves.
const range_width = 13

pub fn show(app: App) {
  ui.column(height: :fixed(height), () => {
    subject = if app.is_framing() { "frame" } else { "cell" }
    summary = app.summary
      else return ui.label("No server reported in this {subject}: {labels.span(app.patch.span)}")

    show_count(app, summary, subject)
    ui.row(gap: 2, () => {
      table_column("", percentiles.map(((name, _)) => name), width: :fixed(5))
      show_percentiles("In {subject}", permille => summary.framed_percentile(permille))
      show_percentiles("All durations", permille => summary.overall_percentile(permille))
      show_servers(summary)
    })
  })
}

fn show_count(app: App, summary: Summary, subject: Str) {
  framed = summary.framed
  share = labels.share(framed.count, summary.merged.total())
  ui.styled_text(
    runs: [
      Run { text: labels.requests(framed.count), style: bold },
      Run { text: " ({share}) in {subject}: {labels.band(framed.band)}" },
      Run { text: if framed.band == app.patch.band { "" } else { " (widened)" }, style: heading },
      Run { text: ", {labels.span(app.patch.span)}" },
    ],
    wraps: false,
  )
}

fn show_percentiles(title: Str, range_of: fn(Permille) -> Band?) {
  ranges = percentiles.map(
    ((_, permille)) => range_of(permille).map(found => labels.band(found)) else "none"
  )

  // In a narrow window, the servers give way to these.
  width = max(range_width, ranges.map(range => range.char_count()).max() else 0)
  table_column(title, ranges, width: :fixed(width))
}

fn show_servers(summary: Summary) {
  top = summary.contributions.first_items(percentiles.size)
  if top.is_empty() { return }
  table_column(
    "Top {top.size} of {summary.contributions.size}",
    top.map(it => it.server),
    width: :at_most(24),
  )
  table_column("Requests", top.map(it => it.count.with_commas()), align: :right)
  table_column("Share", top.map(it => labels.share(it.count, summary.framed.count)), align: :right)
}

fn table_column(title: Str, cells: [Text], width: ui.Length = :fit, align: ui.Align = :left) {
  ui.column(width: width, () => {
    ui.label(title, style: heading, align: align)
    for cell in cells { ui.label(cell, align: align) }
  })
}

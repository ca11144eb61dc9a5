// Draws the heat map, with its heading, axes and legend.
import extra/tui { Frame, Run, Style }
import ./app { App, Room }
import ./grid { Columns }
import ./heat { HeatMap, Palette }
import ./labels
import ./splits
import ./timeline { Span }

const lines_above = 2  // the heading, and the marks for two bands
const lines_below = 2  // the time axis and the legend
const tick_spacing = 8

const muted = Style { dim: true }
const period_style = Style { color: :cyan, bold: true }

// The width of the duration axis. It suits every boundary, so that zooming doesn't change it.
fn gutter_width(app: App) -> Int {
  (app.boundaries.all.map(boundary => labels.duration(boundary.edge).size).max() else 2) + 2
}

// The room for cells in an area of this size, or none if it's too small.
pub fn room_in(app: App, width: Int, height: Int) -> Room? {
  gutter = gutter_width(app)
  columns = width - gutter
  rows = height - lines_above - lines_below
  if columns >= 2 and rows >= 2 { Room { columns, rows, gutter } } else { none }
}

// Where the cells go. They're stretched when there are too few to fill the room.
data Layout {
  left: Int,
  columns: Columns,
  cell_width: Int,
  first_row: Int,
  row_count: Int,
  height: Int,
}

fn Layout.of(app: App) -> Layout {
  Layout {
    left: gutter_width(app),
    columns: app.shown_columns(),
    cell_width: app.room.columns / app.shown_columns().count,
    first_row: app.first_row,
    row_count: app.shown_row_count(),
    height: app.room.rows,
  }
}

fn Layout.left_of(self, column: Int) -> Int { @left + column * @cell_width }

fn Layout.top_of(self, row: Int) -> Int {
  lines_above + @height - ((row - @first_row + 1) * @height).floor_div(@row_count)
}

pub fn draw(edit frame: Frame, app: App, palette: Palette) {
  layout = Layout.of(app)
  cells = grid.cells(app.timeline, layout.columns, app.rows)
  heat = HeatMap.of(cells, app.rows)

  draw_heading(
    edit frame,
    app,
    layout,
    cells.sum(column => column.blocks.sum(block => block.count)),
  )
  draw_period_marks(edit frame, app, layout)
  draw_cells(edit frame, layout, heat, palette)
  if app.is_framing() { draw_frame(edit frame, app, layout, heat, palette) }
  draw_cursor(edit frame, app, layout, heat, palette)
  draw_duration_axis(edit frame, app, layout)
  draw_time_axis(edit frame, app, layout)
  draw_scroll_arrows(edit frame, app, layout)
  draw_legend(edit frame, app, layout, heat.peak, palette)
}

// Ends in an ellipsis if it doesn't fit, so that a number is never silently cut short.
fn put_line(edit frame: Frame, line: Int, runs: [Run]) {
  frame.put_row(0, line, runs)
  if tui.row_width(runs) > frame.columns { frame.put(frame.columns - 1, line, "…", muted) }
}

fn draw_heading(edit frame: Frame, app: App, layout: Layout, requests: Int) {
  columns = layout.columns
  shown = app.trimmed(Span { start: columns.start, end: columns.span_of(columns.count - 1).end })

  // This comes first, so that a narrow window never passes off some servers as all of them.
  servers = if app.is_shown.has(false) { "{labels.shown_servers(app.is_shown)}  " } else { "" }
  put_line(edit frame, 0, [
    Run { text: servers, style: Style { color: :yellow, bold: true } },
    Run { text: "{labels.span(shown)} UTC", style: Style { bold: true } },
    Run { text: "  {labels.requests(requests)}" },
    Run { text: "  {labels.step(columns.step)}/column", style: muted },
  ])
}

// A column is marked if any of its minutes is, so zooming out never hides a period. That comes
// before the mark for a minute that can't be judged.
fn draw_period_marks(edit frame: Frame, app: App, layout: Layout) {
  for column in 0..layout.columns.count {
    span = layout.columns.span_of(column)
    (mark, style) = if app.periods.any(period => period.span.overlaps(span)) {
      ("━", period_style)
    } else if app.timeline.minutes_in(span).any(minute => splits.is_too_coarse(minute)) {
      ("?", muted)
    } else {
      continue
    }

    frame.put(layout.left_of(column), lines_above - 1, mark.repeat(layout.cell_width), style)
  }
}

fn draw_cells(edit frame: Frame, layout: Layout, heat: HeatMap, palette: Palette) {
  for column, cells in heat.cells {
    for row in layout.first_row..layout.first_row + layout.row_count {
      paint = palette.paint(cells[row])
      for y in layout.top_of(row)..layout.top_of(row - 1) {
        frame.put(layout.left_of(column), y, paint.text.repeat(layout.cell_width), paint.style)
      }
    }
  }
}

// Outlines what the details count, which may be taller than what the user framed. A side that's
// scrolled out of view is left open.
fn draw_frame(edit frame: Frame, app: App, layout: Layout, heat: HeatMap, palette: Palette) {
  band = app.widened_patch().band
  outline = Outline {
    left: layout.left_of(layout.columns.column_of(app.patch.span.start)),
    right: layout.left_of(layout.columns.column_of(app.patch.span.end - 1) + 1) - 1,
    top: layout.top_of(app.rows.row_of(band.up_to)),
    bottom: layout.top_of(app.rows.row_of(band.above + 1) - 1) - 1,
  }

  for column, cells in heat.cells {
    for row in layout.first_row..layout.first_row + layout.row_count {
      for y in layout.top_of(row)..layout.top_of(row - 1) {
        for x in layout.left_of(column)..layout.left_of(column + 1) {
          if outline.glyph_at(x, y) is some(glyph) {
            frame.put(x, y, glyph, palette.ink(cells[row]))
          }
        }
      }
    }
  }
}

// The sides are part of it.
data Outline { left: Int, right: Int, top: Int, bottom: Int }

fn Outline.glyph_at(self, x: Int, y: Int) -> Str? {
  if not (@left <= x <= @right and @top <= y <= @bottom) { return none }
  border(x == @left, x == @right, y == @top, y == @bottom)
}

table border(is_left: Bool, is_right: Bool, is_top: Bool, is_bottom: Bool) -> Str? {
  true  | true  | true  | true  => "□"
  true  | true  | true  | false => "┬"
  true  | true  | false | true  => "┴"
  true  | false | true  | true  => "├"
  false | true  | true  | true  => "┤"
  true  | false | true  | false => "┌"
  false | true  | true  | false => "┐"
  true  | false | false | true  => "└"
  false | true  | false | true  => "┘"
  false | false | false | false => none
  false | false | _     | _     => "─"
  _     | _     | _     | _     => "│"
}

fn draw_cursor(edit frame: Frame, app: App, layout: Layout, heat: HeatMap, palette: Palette) {
  (column, row) = (layout.columns.column_of(app.cursor.minute), app.cursor_row())
  x = layout.left_of(column) + layout.cell_width / 2
  y = (layout.top_of(row) + layout.top_of(row - 1)) / 2
  frame.put(x, y, "+", palette.ink(heat.cells[column][row]))
}

fn draw_duration_axis(edit frame: Frame, app: App, layout: Layout) {
  for y in lines_above..lines_above + layout.height { frame.put(layout.left - 1, y, "│", muted) }
  for row in layout.first_row..layout.first_row + layout.row_count {
    label = labels.row(app.rows.band_of(row))
    frame.put(layout.left - 1 - label.char_count(), layout.top_of(row), label, Style {})
  }
}

fn draw_time_axis(edit frame: Frame, app: App, layout: Layout) {
  step = layout.columns.step
  var interval = step
  while interval % step != 0 or interval / step * layout.cell_width < tick_spacing {
    interval = grid.longer_step(interval)
  }

  for column in 0..layout.columns.count {
    minute = layout.columns.span_of(column).start
    if minute % interval != 0 or not app.loaded.span().holds(minute) { continue }
    label = "└{labels.tick(minute)}"
    if layout.left_of(column) + label.char_count() > frame.columns { break }
    frame.put(layout.left_of(column), lines_above + layout.height, label, Style {})
  }
}

// An arrow says that there's more of the map in that direction.
fn draw_scroll_arrows(edit frame: Frame, app: App, layout: Layout) {
  (x, axis) = (layout.left - 1, lines_above + layout.height)
  style = Style { bold: true }
  if app.first_row + layout.row_count < app.rows.count() { frame.put(x, lines_above, "▲", style) }
  if app.first_row > 0 { frame.put(x, axis - 1, "▼", style) }
  if app.first_column > 0 { frame.put(0, axis, "◀", style) }
  if app.first_column + layout.columns.count < app.columns.count { frame.put(2, axis, "▶", style) }
}

fn draw_legend(edit frame: Frame, app: App, layout: Layout, peak: Int, palette: Palette) {
  runs = [Run { text: "{min(peak, 1)} ", style: muted }]
    + palette.scale()
    + [Run { text: " {peak.with_commas()} per cell  / no report  ", style: muted }]
    + [Run { text: "━ two bands: {describe_periods(app)}", style: period_style }]
  put_line(edit frame, lines_above + layout.height + 1, runs)
}

// The period that the patch is in, or else how many there are.
fn describe_periods(app: App) -> Text {
  if app.periods.is_empty() {
    return if app.timeline.minutes.any(minute => splits.is_too_coarse(minute)) {
      "can't tell"
    } else {
      "none"
    }
  }

  at = app.periods.find_where(period => period.span.overlaps(app.patch.span))
    else return app.periods.size.with_noun("period", "periods")
  "{labels.times(app.periods[at].span)} ({at + 1} of {app.periods.size})"
}

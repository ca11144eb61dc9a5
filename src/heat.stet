// Turns counts into colors, or into shading on a terminal without enough colors.
import extra/tui { Style }
import ./grid { Column }
import ./rows { Rows }

pub type Palette = colors | shades

// `warm` goes from just above 0 for the faintest cell to 1 for the busiest.
pub type Heat = no_report | no_requests | warm(F64)

// `cells` is indexed by column and then by row. `peak` is the requests in the busiest of them.
pub data HeatMap { cells: List<List<Heat>>, peak: Int }

// The scale is logarithmic, so that a few slow requests show beside thousands of fast ones. A
// block that's several rows tall has one color, for its requests per row. Otherwise it would look
// busier just for having been merged.
pub fn HeatMap.of(columns: [Column], rows: Rows) -> HeatMap {
  loads = columns.map(column => requests_per_row(column, rows))
  var peak = 0
  for column in loads { peak = max(peak, column.max() else 0) }

  cells = loads.map(column => List.filled_by(rows.count(), row => heat_of(column.get(row), peak)))
  HeatMap { cells, peak }
}

// This rounds up, so that even one request in a tall block shows.
fn requests_per_row(column: Column, rows: Rows) -> List<Int> {
  var loads = List<Int>()
  for block in column.blocks {
    height = rows.row_of(block.band.up_to) + 1 - loads.size
    loads.grow_by(height, block.count.ceil_div(height))
  }

  loads
}

fn heat_of(load: Int?, peak: Int) -> Heat {
  requests = load else return :no_report
  if requests == 0 {
    :no_requests
  } else {
    :warm((F64(requests) + 1.0).ln() / (F64(peak) + 1.0).ln())
  }
}

// From dark purple to pale yellow, among a terminal's 256 colors.
const color_ramp: List<u8> = [17, 53, 54, 90, 126, 162, 167, 203, 209, 215, 221, 229]
const shade_ramp: List<Text> = [".", "░", "▒", "▓", "█"]

fn level(warmth: F64, levels: Int) -> Int { (warmth * F64(levels)).to_int_clamped(0, levels - 1) }

pub fn Palette.paint(self, heat: Heat) -> tui.Run {
  match (heat, self) {
    (:no_report, _) => tui.Run { text: "/", style: Style { dim: true } }
    (:no_requests, _) => tui.Run { text: " " }
    (:warm(warmth), :shades) => tui.Run { text: shade_ramp[level(warmth, shade_ramp.size)] }
    (:warm(warmth), :colors) => tui.Run {
      text: " ",
      style: Style {
        background: :numbered(color_ramp[level(warmth, color_ramp.size)]),
        // This is for whatever is drawn over the cell.
        color: :numbered(if warmth < 0.6 { 231 } else { 16 }),
      },
    }
  }
}

// The style for a mark that's drawn over a cell.
pub fn Palette.ink(self, heat: Heat) -> Style {
  Style { ..@paint(heat).style, bold: true, dim: false }
}

// The scale from faint to busy, for the legend.
pub fn Palette.scale(self) -> List<tui.Run> {
  levels = if self is :colors { color_ramp.size } else { shade_ramp.size }
  List.filled_by(levels, at => @paint(:warm((F64(at) + 0.5) / F64(levels))))
}

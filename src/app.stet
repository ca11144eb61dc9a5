// What the user is looking at. This module knows nothing about the terminal.
import ./grid { Boundary, Columns, Rows }
import ./timeline { Span, Timeline }

// How many columns and rows the screen has room for.
pub data Room { columns: Int, rows: Int } where columns >= 2 and rows >= 2

// The state is copied for each key, so its large parts are shared between the copies.
pub type App {
  pub readonly timeline: Frozen<Timeline>,
  pub readonly boundaries: Frozen<List<Boundary>>,
  pub readonly room: Room = Room { columns: 2, rows: 2 },
  // These cover the whole timeline, including any part that's scrolled out of view.
  pub readonly columns: Columns,
  pub readonly rows: Rows,
}

pub fn App.new(take timeline: Timeline) -> App {
  boundaries = grid.boundaries_of(timeline)
  var app = App {
    columns: Columns.covering(timeline.span(), 1),
    rows: Rows.new(boundaries, 1),
    boundaries: Frozen.of(boundaries),
    timeline: Frozen.of(timeline),
  }

  app.show_all()
  app
}

pub fn App.resize(edit self, room: Room) {
  if room == @room { return }
  @room = room
  @show_all()
}

pub fn App.show_all(edit self) {
  @columns = Columns.covering(@timeline.span(), grid.step_to_fit(@timeline.span(), @room.columns))
  @rows = Rows.new(@boundaries, @room.rows - 1)
}

// The part of `span` that's within the timeline, which it has to overlap.
pub fn App.trimmed(self, span: Span) -> Span {
  whole = @timeline.span()
  Span { start: max(span.start, whole.start), end: min(span.end, whole.end) }
}

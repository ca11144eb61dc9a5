import ./helpers { Samples, counted, sampled, timeline_of }

// A day with two requests in each minute, on a screen with room for 72 columns and 3 rows.
fn app_after(commands: [Command]) -> App {
  histogram = counted([5, 10, 20, 40], [1, 0, 0, 0, 1])
  var app = App.new(timeline_of(List.filled_by(1440, minute => (minute, Size(0), histogram))))
  app.resize(Room { columns: 72, rows: 3 })
  for command in commands { app.apply(command) }
  app
}

test "the cursor stops at the edges" {
  expect app_after([:left, :down]).cursor.minute == 0
  app = app_after([:last, :right, :up, :up, :up])
  expect app.cursor_column() == 71 and app.cursor_row() == 2
  expect app.cursor.minute == 1439
}

test "zooming in centers on the cursor, and showing all undoes it" {
  app = app_after([:leap_right, :leap_right, :leap_right, :zoom_in, :zoom_in])
  expect app.cursor.minute == 720
  expect app.shown_columns() == Columns { start: 360, step: 10, count: 72 }
  expect app_after([:zoom_in, :last, :show_all]).shown_columns()
    == Columns { start: 0, step: 20, count: 72 }
}

test "rows that don't fit scroll" {
  app = app_after([:finer_rows, :up, :up, :up, :up])
  expect app.rows.count() == 5 and app.first_row == 2
}

test "a new window size keeps the user's zoom" {
  (commands, step): (List<Command>, Int) = each(([], 10), ([:zoom_out], 30))
  var app = app_after(commands)
  app.resize(Room { columns: 150, rows: 3 })
  expect app.columns.step == step
}

test "a zoom doesn't change a frame or its count" {
  zoom: Command = each(:zoom_in, :zoom_out, :finer_rows, :coarser_rows, :show_all, :zoom_to_patch)
  app = app_after([:right, :toggle_frame, :right, :right, zoom, zoom])
  expect app.patch.span == Span { start: 20, end: 80 } and app.summary?.framed.count == 60
}

test "zooming to a frame shows all of it as closely as it can" {
  app = app_after([:leap_right, :toggle_frame, :right, :right, :zoom_to_patch])
  expect app.shown_columns() == Columns { start: 234, step: 1, count: 72 }
}

test "a frame shrinks back, and crosses the cell where it began" {
  began: List<Command> = [:right, :right, :toggle_frame, :right, :right, :up]
  expect app_after(began + [:left, :down]).patch
    == app_after([:right, :right, :toggle_frame, :right]).patch
  expect app_after(began + [:first]).patch.span == Span { start: 0, end: 60 }
}

test "after a zoom, an arrow stretches a frame only in its own direction" {
  framed: List<Command> = [:up, :toggle_frame, :right, :right, :right]
  taller = app_after(framed + [:zoom_in, :zoom_in, :up])
  expect taller.patch.span == Span { start: 0, end: 80 }

  longer = app_after(framed + [:coarser_rows, :right])
  expect longer.patch.band == app_after(framed).patch.band
}

test "framing all durations keeps an open frame's minutes" {
  app = app_after([:right, :toggle_frame, :right, :frame_all_durations])
  expect app.patch == Patch { span: Span { start: 20, end: 60 }, band: any_duration }
}

test "Esc, Home, a, End frames everything, whatever came before" (
  samples: Samples,
  commands: List<Command>,
) {
  var app = App.new(sampled(samples))
  for command in commands + [:drop_frame, :first, :frame_all_durations, :last] {
    app.apply(command)
  }

  expect app.patch == Patch { span: app.loaded.span(), band: any_duration }
  expect app.summary?.framed.count == samples.sum(sample => sample.durations.size)
}

type Side = Int where 2 <= it <= 9
type Event = command(Command) | resize(Side, Side) | show_only([Bool; 3])

test "the cursor is always in view, and the details are up to date" (
  samples: Samples,
  events: List<Event>,
) {
  var app = App.new(sampled(samples))
  for event in events {
    match event {
      :command(command) => app.apply(command)
      :resize(columns, rows) => app.resize(Room { columns, rows })
      :show_only(is_shown) => _ = app.show_only(copy is_shown[..])
    }

    expect app.summary.map(it => it.framed) == summarize(app.timeline, app.patch)?.framed
    expect app.patch.span.holds(app.cursor.minute)
    expect app.loaded.span().holds(app.cursor.minute)
    expect 0 <= app.shown_columns().column_of(app.cursor.minute) < app.shown_columns().count
    expect 0 <= app.cursor_row() - app.first_row < app.shown_row_count()
  }
}

test "hiding servers and showing them again leaves a frame's figures as they were" (
  samples: Samples,
  commands: List<Command>,
  choices: List<[Bool; 3]>,
) {
  var app = App.new(sampled(samples))
  for command in commands { app.apply(command) }
  if not app.is_framing() { app.apply(:toggle_frame) }

  before = app
  for is_shown in choices {
    expect app.show_only(copy is_shown[..]) == samples.any(sample => is_shown[sample.server])
    expect app.patch == before.patch and app.columns == before.columns
    expect app.cursor == before.cursor
  }

  app.apply(:show_every_server)
  expect app.patch == before.patch
    and app.summary == before.summary
    and app.periods == before.periods
}

// Each stretch is three minutes with two bands, or with one.
fn app_with_bands(stretches: [Bool]) -> App {
  entries = List.filled_by(3 * stretches.size, minute => {
    slow = if stretches[minute / 3] { 70 } else { 0 }
    (minute, Size(0), counted([5, 10, 20, 40], [0, 500, 0, slow, 0]))
  })

  App.new(timeline_of(entries))
}

type Action = command(Command) | frame_everything | frame_next_period

test "n and p go to the nearest other period, or else to the one whose minutes are framed" (
  first: Bool,
  later: List<Bool>,
  actions: List<Action>,
  is_next: Bool,
) {
  var app = app_with_bands([first] + later.first_items(5))
  for action in actions {
    commands: List<Command> = match action {
      :command(command) => [command]
      :frame_everything => [:drop_frame, :first, :frame_all_durations, :last]
      :frame_next_period => [:next_period, :frame_all_durations]
    }

    for command in commands { app.apply(command) }
  }

  // A period that the cursor is in lies in both directions.
  before = app
  in_order = if is_next { copy before.periods[..] } else { before.periods.reversed() }
  that_way = in_order.filter(
    it => it.span.holds(before.cursor.minute) or (it.span.start > before.cursor.minute) == is_next
  )
  others = that_way.filter(it => not before.is_framing() or it.span != before.patch.span)

  app.apply(if is_next { :next_period } else { :previous_period })
  if (others + that_way).first() is some(period) {
    expect app.is_framing() and app.patch.span == period.span
    expect app.summary?.framed.count == 70 * period.span.size()
  } else {
    expect app.patch == before.patch and app.cursor == before.cursor
  }
}

// Helpers for the tests that look at the screen: some servers to load, a viewer to type at, and
// names for the lines that it shows.
import extra/term_ui as ui
import extra/tui
import ./app { App }
import ./helpers { Line, counted, gathered, morning, timeline_of, usual }
import ./histogram { Nanos }
import ./timeline { Timeline }
import ./view

pub const esc = "\x1b"
pub const up = "\x1b[A"
pub const down = "\x1b[B"
pub const right = "\x1b[C"
pub const home = "\x1b[H"
pub const end = "\x1b[F"
pub const everything = "{home}a{end}"

// The second minute lacks the boundary at 10ms, and nobody reported in the third.
pub fn four_minutes() -> Timeline {
  timeline_of([
    (0, 0, counted([5, 10, 20], [1000, 100, 0, 1])),
    (1, 1, counted([5, 20], [0, 20, 0])),
    (3, 0, counted([5, 10, 20], [0, 0, 0, 1000])),
  ])
}

pub fn canary(name: Str) -> List<Line> { morning(name, _ => counted([16, 64, 256], [1, 1, 0, 0])) }

// Two of them have a slow band from 09:03 to 09:06.
pub fn three_servers() -> List<Line> {
  first = morning("web-1", minute => if 3 <= minute <= 6 {
    usual([300, 550, 100, 0, 0, 0, 50, 0, 0])
  } else {
    usual([300, 600, 100, 0, 0, 0, 0, 0, 0])
  })

  second = morning("web-2", minute => if 3 <= minute <= 6 {
    usual([15, 35, 10, 0, 0, 0, 40, 0, 0])
  } else {
    usual([30, 60, 10, 0, 0, 0, 0, 0, 0])
  })

  third = morning("web-3", _ => usual([60, 120, 20, 0, 0, 0, 0, 0, 0]))
  first + second + third
}

// The canary shares no boundary with the rest.
pub fn four_servers() -> List<Line> { three_servers() + canary("canary") }

// Runs the view with no terminal.
pub type Viewer { pub app: App, pub session: ui.Session, target: Nanos? }

pub fn Viewer.new(lines: [Line], target: Nanos? = none) -> Viewer {
  Viewer.of(gathered(lines), target: target)
}

pub fn Viewer.of(
  take timeline: Timeline,
  size: (Int, Int) = (80, 24),
  target: Nanos? = none,
) -> Viewer {
  Viewer { app: App.new(timeline), session: ui.Session.new(size), target }
}

// The keys take effect when the screen is next drawn.
pub fn Viewer.send(edit self, keys: Str) { @session.send_keys(keys, uses_alt: false) }

pub fn Viewer.draw(edit self) -> Screen {
  frame = @session.render((edit provider) => with ui.View = edit provider {
    view.show(edit @app, :shades, @target)
  })

  Screen.of(frame, has_target: @target is not none)
}

pub fn Viewer.press(edit self, keys: Str) -> Screen {
  @send(keys)
  @draw()
}

pub fn screen_after(timeline: Timeline, keys: Str, size: (Int, Int) = (80, 24)) -> Screen {
  var viewer = Viewer.of(timeline, size)
  viewer.press(keys)
}

// Every line of the window, without its trailing spaces. The methods find their lines by position,
// so a test that uses one also checks where the line is.
pub data Screen { lines: List<Text>, has_target: Bool }

pub fn Screen.of(frame: tui.Frame, has_target: Bool) -> Screen {
  lines = frame.runs().map(line => Text(line.map(run => run.text).join("").trim_end()))
  Screen { lines, has_target }
}

pub fn Screen.contains(self, text: Str) -> Bool { @lines.any(line => line.contains(text)) }

pub fn Screen.heading(self) -> Text { @lines[0] }
pub fn Screen.hint(self) -> Text { @lines[@hint_at()] }
pub fn Screen.above_hint(self) -> List<Text> { copy @lines[..@hint_at()] }

// These are the map's lines, from the top down.
pub fn Screen.marks(self) -> Text { @lines[1] }
pub fn Screen.map(self) -> List<Text> { copy @lines[2..@count_at() - 2] }
pub fn Screen.time_axis(self) -> Text { @lines[@count_at() - 2] }
pub fn Screen.legend(self) -> Text { @lines[@count_at() - 1] }
pub fn Screen.count_line(self) -> Text { @lines[@count_at()] }
pub fn Screen.target_line(self) -> Text { @lines[@count_at() + 1] }
pub fn Screen.details_table(self) -> List<Text> { copy @lines[@table_at()..@hint_at()] }

// The table without its titles. The top servers are on the same lines.
pub fn Screen.percentiles(self) -> List<Text> { copy @details_table()[1..] }

// The name, the requests and the share of the server that's listed first.
pub fn Screen.top_server(self) -> Text { @percentiles()[0].words().list().last_items(3).join(" ") }

pub fn Screen.without_target(self) -> Screen {
  Screen { lines: @lines[..@count_at() + 1] + @lines[@table_at()..], has_target: false }
}

fn Screen.hint_at(self) -> Int { @lines.size - 1 }
fn Screen.table_at(self) -> Int { @hint_at() - ["titles", "p50", "p90", "p99", "p99.9"].size }

fn Screen.count_at(self) -> Int {
  @table_at() - if @has_target { 2 } else { 1 }
}

// The list's heading, its count, which may wrap, and the titles of its columns.
pub fn Screen.above_list(self) -> List<Text> {
  titles = @lines.find_where(line => line.starts_with("  Server")) else panic("no list: {self}")
  copy @lines[..titles + 1]
}

pub fn Screen.list_rows(self) -> List<Text> {
  @lines[@above_list().size..@hint_at()].filter(line => not line.is_blank())
}

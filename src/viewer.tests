// A viewer to type at, and some servers to load in it. Times are from 09:00 on 2027-01-06.
import time
import extra/term_ui as ui
import ./app { App }
import ./helpers { counted }
import ./histogram { Count, Histogram, Nanos }
import ./timeline { Report, Timeline }
import ./view

const nine_oclock = time.Date { year: 2027, month: 1, day: 6 }.day_number() * 1440 + 9 * 60
pub const esc = "\x1b"
pub const home = "\x1b[H"
pub const end = "\x1b[F"
pub const everything = "{home}a{end}"

// One server's histogram, this many minutes after 09:00.
pub data Line { server: Text, minute: Int = 0, histogram: Histogram }

pub fn usual(counts: [Count]) -> Histogram {
  counted([10, 25, 50, 100, 250, 500, 1000, 2500], counts)
}

pub fn ten_minutes(server: Str, histogram_at: fn(Int) -> Histogram) -> List<Line> {
  List.filled_by(10, minute => Line { server, minute, histogram: histogram_at(minute) })
}

pub fn canary(name: Str) -> List<Line> {
  ten_minutes(name, _ => counted([16, 64, 256], [1, 1, 0, 0]))
}

// Two of them have a slow band from 09:03 to 09:06.
pub fn three_servers() -> List<Line> {
  first = ten_minutes("web-1", minute => if 3 <= minute <= 6 {
    usual([300, 550, 100, 0, 0, 0, 50, 0, 0])
  } else {
    usual([300, 600, 100, 0, 0, 0, 0, 0, 0])
  })

  second = ten_minutes("web-2", minute => if 3 <= minute <= 6 {
    usual([15, 35, 10, 0, 0, 0, 40, 0, 0])
  } else {
    usual([30, 60, 10, 0, 0, 0, 0, 0, 0])
  })

  third = ten_minutes("web-3", _ => usual([60, 120, 20, 0, 0, 0, 0, 0, 0]))
  first + second + third
}

// The canary shares no boundary with the rest.
pub fn four_servers() -> List<Line> { three_servers() + canary("canary") }

pub type Viewer { app: App, pub session: ui.Session, target: Nanos? }

pub fn Viewer.new(lines: [Line], target: Nanos? = none) -> Viewer {
  names = lines.group_by(line => line.server).keys()
  reports = lines.map(line => Report {
    minute: nine_oclock + line.minute,
    server: names.find(line.server) else panic("every server is named"),
    histogram: line.histogram,
  })

  Viewer { app: App.new(Timeline.new(names, reports)), session: ui.Session.new((80, 24)), target }
}

// Types these keys, and returns the screen.
pub fn Viewer.press(edit self, keys: Str) -> Text {
  @session.send_keys(keys, uses_alt: false)
  @session
    .render((edit provider) => with ui.View = edit provider {
      view.show(edit @app, :shades, @target)
    })
    .text()
}

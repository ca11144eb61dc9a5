// A viewer to type at, and some servers to load in it. Times are from 09:00 on 2027-01-06.
import extra/term_ui as ui
import ./app { App }
import ./helpers { Line, counted, gathered, morning, usual }
import ./histogram { Nanos }
import ./view

pub const esc = "\x1b"
pub const home = "\x1b[H"
pub const end = "\x1b[F"
pub const everything = "{home}a{end}"

pub fn canary(name: Str) -> List<Line> { morning(name, _ => counted([16, 64, 256], [1, 1, 0, 0])) }

// Two of them have a slow band from 09:03 to 09:06.
pub fn three_servers() -> List<Line> {
  first = morning("web-1", minute => if 3 <= minute <= 6 {
    usual([300, 550, 100, 0, 0, 0, 50, 0, 0])
  } else {
    usual([300, 600, 100, 0, 0, 0, 0, 0, 0])
  })

  second = morning("web-2", minute => if 3 <= minute <= 6 {
    usual([15, 35, 10, 0, 0, 0, 40, 0, 0])
  } else {
    usual([30, 60, 10, 0, 0, 0, 0, 0, 0])
  })

  third = morning("web-3", _ => usual([60, 120, 20, 0, 0, 0, 0, 0, 0]))
  first + second + third
}

// The canary shares no boundary with the rest.
pub fn four_servers() -> List<Line> { three_servers() + canary("canary") }

pub type Viewer { app: App, pub session: ui.Session, target: Nanos? }

pub fn Viewer.new(lines: [Line], target: Nanos? = none) -> Viewer {
  Viewer { app: App.new(gathered(lines)), session: ui.Session.new((80, 24)), target }
}

// Types these keys, and returns the screen.
pub fn Viewer.press(edit self, keys: Str) -> Text {
  @session.send_keys(keys, uses_alt: false)
  @session
    .render((edit provider) => with ui.View = edit provider {
      view.show(edit @app, :shades, @target)
    })
    .text()
}

// A made-up day of traffic, for trying the viewer without any files. It's the same on every run.
import math { tau }
import random
import time
import ./histogram { Count, Histogram, Nanos }
import ./timeline { Report, Span, Timeline }

const fine_ms: List<Int> = [
  2, 3, 5, 7, 10, 15, 25, 35, 50, 70, 100, 150, 250, 350, 500, 700, 1000, 1500, 2500,
]

const other_ms: List<Int> = [2, 3, 5, 7, 10, 15, 20, 25, 50, 100, 200, 250, 500, 1000, 2500]

// Hours and minutes of the day.
fn between(from: (Int, Int), to: (Int, Int)) -> Span {
  Span { start: from.0 * 60 + from.1, end: to.0 * 60 + to.1 }
}

data Server { name: Text, bounds_ms: List<Int> = fine_ms, running: Span = between((0, 0), (24, 0)) }

const servers: List<Server> = [
  Server { name: "web-1" },
  Server { name: "web-2" },
  Server { name: "web-3" },
  Server { name: "web-4" },
  Server { name: "web-5" },
  Server { name: "spare-1", bounds_ms: other_ms, running: between((18, 0), (22, 0)) },
]

// For a while, a share of one server's requests take about `median_ms`.
data Incident { server: Text, during: Span, share: F64, median_ms: F64 }

const incidents: List<Incident> = [
  Incident { server: "web-1", during: between((2, 0), (2, 40)), share: 0.5, median_ms: 1200.0 },
  Incident { server: "web-3", during: between((9, 10), (10, 40)), share: 0.3, median_ms: 300.0 },
  Incident { server: "web-5", during: between((9, 40), (10, 40)), share: 0.1, median_ms: 300.0 },
  Incident { server: "spare-1", during: between((19, 20), (21, 0)), share: 0.4, median_ms: 600.0 },
]

// Every request is slower for an hour, which moves the one band and doesn't split it.
const slowdown = between((13, 0), (14, 0))
const no_reports = between((16, 0), (16, 30))

pub fn day() -> Timeline {
  date = time.Date { year: 2027, month: 1, day: 5 }
  var rng = random.new(1), reports = List<Report>()
  for minute in 0..1440 {
    invariant every report in reports { report.server < servers.size }

    for at, server in servers {
      if not server.running.holds(minute) or no_reports.holds(minute) { continue }
      histogram = serve(server, minute, edit rng)
      reports.push(Report { minute: date.day_number() * 1440 + minute, server: at, histogram })
    }
  }

  Timeline.new(servers.map(server => server.name), reports)
}

fn serve(server: Server, minute: Int, edit rng: random.Rng) -> Histogram {
  load = 0.5 - 0.5 * (tau * F64(minute - 180) / 1440.0).cos()
  usual_ms = (9.0 + 7.0 * load) * if slowdown.holds(minute) { 4.0 } else { 1.0 }
  incident = incidents.first_where(it => it.server == server.name and it.during.holds(minute))

  var counts = List<Count>.filled(server.bounds_ms.size + 1, 0)
  for _ in 0..(60.0 + 200.0 * load).to_int_clamped(0, 260) + rng.below(20) {
    median_ms = if incident is some(it) and rng.float() < it.share {
      it.median_ms
    } else {
      usual_ms
    }

    // This draws from a log-logistic distribution, which has a long tail as real traffic does.
    draw = rng.float()
    took_ms = median_ms * (draw / (1.0 - draw)).pow(0.2)
    counts[server.bounds_ms.partition_point(bound => F64(bound) < took_ms)] += 1
  }

  Histogram.of(server.bounds_ms.map(bound => Nanos(bound * 1_000_000)), counts) catch _ {
    panic("the demo's bounds are in order")
  }
}

test "the demo is a day with a gap, and with boundaries that differ" {
  demo = day()
  expect demo.span().end - demo.span().start == 1440 and demo.minutes.size == 1410
  expect demo.minutes[0].merged.marks.size > demo.minutes[1200].merged.marks.size
}

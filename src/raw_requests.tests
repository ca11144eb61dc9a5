// Made-up requests, and what's true of them, found by counting them one by one. Nothing here uses
// the program's arithmetic or its labels, so that a slip in those can't be in both.
import random
import ./helpers { json_line, loaded }
import ./histogram { Band, bottom, top }
import ./timeline { Span, Timeline }

// The boundaries that a server may have, in nanoseconds, in a file and on the screen.
const known_bounds: List<(Int, Text, Text)> = [
  (0, "0", "0ms"),
  (250_000, "0.25", "0.25ms"),
  (1_000_000, "1", "1ms"),
  (2_500_000, "2.5", "2.5ms"),
  (5_000_000, "5", "5ms"),
  (10_000_000, "10", "10ms"),
  (50_000_000, "50", "50ms"),
  (100_000_000, "100", "100ms"),
  (250_000_000, "250", "250ms"),
  (1_000_000_000, "1000", "1s"),
  (2_500_000_000, "2500", "2.5s"),
]

pub const all_edges: List<Int> = [bottom] + known_bounds.map(it => it.0) + [top]

// There are more than the screen lists, and they aren't in order.
const servers: List<Text> = ["web-2", "db", "web-10", "api", "web-1", "cache"]

// The requests that one server handled in one minute. `edges` includes `bottom` and `top`.
pub data Served { minute: Int, time: Moment, server: Text, edges: List<Int>, durations: List<Int> }

fn Served.counts(self) -> List<Int> {
  List.filled_by(@edges.size - 1, i => @durations.count(took => @edges[i] < took <= @edges[i + 1]))
}

// The program refuses these, as coming from a second collector.
fn Served.is_copy_of(self, earlier: Served) -> Bool {
  @server == earlier.server
    and @time - earlier.time <= 30s
    and @edges == earlier.edges
    and @counts() == earlier.counts()
    and @durations.size > 0
}

// Up to two hours around the start of 1970, in any order. It has gaps, idle minutes, servers that
// lack a boundary or report twice, requests that are right on a boundary, and often two bands.
pub fn made_up(seed: u64) -> List<Served> {
  var rng = random.new(seed), served = List<Served>()
  first = rng.between(-70, 10)
  length = 1 + rng.below(if rng.chance(0.3) { 120 } else { 12 })
  slow_from = first + rng.below(length)
  odd_share = rng.choice([0.0, 0.02, 0.2, 0.6]) else panic("there's a choice")
  for minute in first..first + length {
    if minute > first and rng.chance(0.2) { continue }
    for turn in 0..=rng.below(3) {
      var edges = all_edges
      edges.retain(edge => edge == bottom or edge == top or not rng.chance(odd_share))
      durations = if slow_from <= minute < slow_from + 6 {
        List.filled_by(40, at => if at % 2 == 0 { 4_000_000 } else { 200_000_000 })
      } else {
        List.filled_by(
          rng.below(8),
          _ => known_bounds[rng.below(known_bounds.size)].0 + rng.below(2),
        )
      }

      time = Moment.from_ms(minute * 60_000 + turn * 20_000 + rng.below(20_000))
      next = Served { minute, time, server: servers[rng.below(servers.size)], edges, durations }
      if not served.any(earlier => next.is_copy_of(earlier)) { served.push(next) }
    }
  }

  rng.shuffle(edit served)
  served
}

// Writes each server's histogram as a line of a file, and loads those.
pub fn timeline_from(served: [Served]) -> Timeline {
  lines = served.map(it => {
    bounds = known_bounds.filter(bound => it.edges.has(bound.0)).map(bound => bound.1).join(",")
    json_line("{it.time}", it.server, bounds, it.counts().map(count => "{count}").join(","))
  })

  loaded(lines) catch e { panic("{e.reason}") }
}

pub fn served_in(served: [Served], span: Span) -> List<Served> {
  served.filter(it => span.start <= it.minute < span.end)
}

// The durations in `band`, from the least.
pub fn durations_in(served: [Served], band: Band) -> List<Int> {
  served.flat_map(it => it.durations).filter(took => band.above < took <= band.up_to).sorted()
}

// A server with no requests limits nothing.
pub fn shared_edges(served: [Served]) -> List<Int> {
  all_edges.filter(edge => served.all(it => it.durations.is_empty() or it.edges.has(edge)))
}

// Moves each end of `band` out to the nearest of `edges`.
pub fn widened(band: Band, edges: [Int]) -> Band {
  Band {
    above: edges.filter(edge => edge <= band.above).max() else panic("bottom is an edge"),
    up_to: edges.filter(edge => edge >= band.up_to).min() else panic("top is an edge"),
  }
}

pub fn edge_text(edge: Int) -> Text {
  known_bounds.first_where(it => it.0 == edge)?.2 else panic("no server has {edge}")
}

pub fn band_text(band: Band) -> Text {
  if band.above == bottom and band.up_to == top { return "any duration" }
  if band.above == bottom { return "≤{edge_text(band.up_to)}" }
  if band.up_to == top { return ">{edge_text(band.above)}" }
  "{edge_text(band.above)}–{edge_text(band.up_to)}"
}

// The date and the time of day.
pub fn stamp(minute: Int) -> (Text, Text) {
  text = "{Moment.from_ms(minute * 60_000)}"
  (text[..10], text[11..16])
}

pub fn span_text(span: Span) -> Text {
  (from, to) = (stamp(span.start), stamp(span.end))
  if span.end == 0 { return "{from.0} {from.1}–24:00" }
  if from.0 == to.0 { "{from.0} {from.1}–{to.1}" } else { "{from.0} {from.1}–{to.0} {to.1}" }
}

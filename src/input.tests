import ./helpers { Sample, Samples, counted, json_line, loaded, recorded, sampled }

fn refusal(lines: [Text]) -> Text {
  _ = loaded(lines) catch e { return e.reason }
  "accepted"
}

test "a time goes in the UTC minute that it falls in" {
  lines = [
    json_line("1970-01-01T01:02:59+01:00"),
    " ",
    json_line("1970-01-01T00:02:00Z"),
    json_line("1969-12-31T23:59:30Z", "b"),
  ]
  timeline = loaded(lines)
  expect timeline.servers == ["a", "b"]
  expect timeline.minutes.map(minute => minute.number) == [-1, 2]
  expect timeline.minutes[1].merged == counted([5], [2, 4])
}

test "a leap second is read as the midnight after it" {
  expect loaded([json_line("1969-12-31T23:59:60Z")]).span().start == 0
}

test "a bound is the same however it's written" {
  lines = [
    json_line(bounds: "5"),
    json_line(
      server: "b",
      bounds: each("5.000", "5e0", "0.5e1", `"5"`, "5." + "0".repeat(6) + "9".repeat(5000)),
    ),
  ]
  timeline = loaded(lines)
  expect timeline.minutes[0].merged == counted([5], [2, 4])
}

test "a histogram that's loaded twice is refused" {
  expect refusal([json_line(), json_line("2027-01-06T10:00:00+01:00")])
    == "a already has a histogram for 2027-01-06T09:00:00.000Z"
}

// There are few of each, so that lines are often alike, and often just 30 seconds apart.
data Sent { is_from_b: Bool, has_other_bound: Bool, slow: Slow, step: Step, is_late: Bool }
type Slow = Int where 0 <= it <= 2
type Step = Int where -5 <= it <= 5

fn Sent.micros(self) -> Int {
  @step * 15_000_000 + if @is_late { 1 } else { 0 }
}

fn Sent.repeats(self, other: Sent) -> Bool {
  is_alike = @has_other_bound == other.has_other_bound and @slow == other.slow and @slow > 0
  @is_from_b == other.is_from_b
    and (@step == other.step or (is_alike and (@micros() - other.micros()).abs() <= 30_000_000))
}

test "a line is refused just if it repeats one that was counted" (
  first: [Sent; 12],
  later: List<Sent>,
) {
  var loader = Loader.new(), kept = List<Sent>()
  for sent in first[..] + later {
    text = json_line(
      at: "{Moment.checked_from_micros(sent.micros()) else panic("it's near 1970")}",
      server: if sent.is_from_b { "b" } else { "a" },
      bounds: if sent.has_other_bound { "6" } else { "5" },
      counts: "0,{sent.slow}",
    )

    is_refused = {
      loader.add_line(text)
      false
    } catch _ {
      true
    }

    expect is_refused == kept.any(earlier => sent.repeats(earlier))
    if not is_refused { kept.push(sent) }
  }

  expect loader.finish()?.total() == kept.sum(sent => sent.slow)
}

test "a copy is a repeat even if its bounds differ past the sixth place" {
  lines = [
    json_line(bounds: "0.3"),
    json_line("2027-01-06T09:00:01Z", bounds: "0.30000000000000004"),
  ]
  expect refusal(lines).contains("already has the same histogram")
}

test "a later copy, a short last report and an idle server's lines all count" {
  (at, counts) = each(("09:00:31", "70,25,5"), ("09:00:01", "7,2,1"))
  lines = [
    json_line(bounds: "10,100", counts: "70,25,5"),
    json_line("2027-01-06T{at}Z", "a", "10,100", counts),
  ]
  expect loaded(lines).total() == if at == "09:00:31" { 200 } else { 110 }

  idle = ["00", "01"].map(second => json_line("2027-01-06T09:00:{second}Z", "a", "1000", "0,0"))
  expect loaded(idle).total() == 0
}

test "damaged lines are refused" {
  expect refusal([json_line(counts: "1")]) == "there must be one more count than there are bounds"
  expect refusal([json_line(bounds: each("5,5", "1.0000001,1.0000002"), counts: "1,1,1")])
    == "each bound must be larger than the one before"
  expect refusal([json_line(bounds: each("-0.000001,10", "-0.0000001,10"), counts: "70,25,5")])
    == "a bound is negative"
  expect refusal([json_line(server: " ")]) == "the server has no name"
  expect refusal([json_line(counts: each("1,-1", "1,0.5"))]).contains("counts[1]")
  expect refusal([json_line(bounds: each("1e30", "true", `"ten"`))]).contains("bounds_ms[0]")
  expect refusal([json_line(at: "09:00")]).contains("time")
  expect refusal([json_line().first_bytes(50)]) != "accepted"
}

test "a line that was cut short, or that runs into the next, is refused" {
  for size in 1..json_line().size {
    expect refusal([json_line().first_bytes(size)]) != "accepted"
  }

  expect refusal([json_line() + each("", "\r", " ") + json_line(server: "b")])
    .contains("syntax error")
  expect refusal([json_line().replace("}", `,"counts":[9,9]}`)]).contains("appears twice")
}

test "a field that the program doesn't know is ignored" {
  expect loaded([json_line().replace("}", `,"region":"eu"}`)]).total() == 3
}

test "every sound line is accepted, and is refused if it comes again" (drawn: Samples, pick: u8) {
  // A minute's lines are stamped moments apart, so a copy of one with requests isn't sound.
  var samples = List<Sample>()
  for it in drawn {
    is_copy = samples.any(
      earlier => (earlier.minute, earlier.server) == (it.minute, it.server)
        and recorded(earlier.bounds, earlier.durations) == recorded(it.bounds, it.durations)
    )
    if it.durations.is_empty() or not is_copy { samples.push(it) }
  }

  var lines = List<Text>()
  for at, sample in samples {
    buckets = recorded(sample.bounds, sample.durations).buckets()
    lines.push(
      json_line(
        at: "{Moment.from_ms(sample.minute * 60_000 + at)}",
        server: "web-{sample.server}",
        bounds: buckets[1..].map(bucket => "{bucket.band.above / 1_000_000}").join(","),
        counts: buckets.map(bucket => "{bucket.count}").join(","),
      )
    )
  }

  expect loaded(lines).minutes.map(it => (it.number, it.merged))
    == sampled(samples).minutes.map(it => (it.number, it.merged))
  expect refusal(lines + [lines[Int(pick) % lines.size]]).contains("already has a histogram")
}

test "a time that its offset takes off the calendar is refused" {
  at = each("0000-01-01T00:00:00+23:59", "9999-12-31T23:59:59-23:59")
  expect refusal([json_line(at)]) == "in UTC, the time is outside the years 0 to 9999"
}

test "counts that overflow only together are refused" {
  huge = "{Int.max_value()},0"
  expect refusal([json_line(counts: huge)]) == "accepted"
  expect refusal([json_line(counts: huge), json_line(server: "b")]).contains("64 bits")
}

test "there's no timeline without a histogram" {
  var loader = Loader.new()
  loader.add_line("")
  expect loader.finish() is none
}

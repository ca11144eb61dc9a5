// These tests run the real main on a fake terminal. Time is simulated, so waiting takes no time.
import sockets { FakeSignals }
import system { FakeDisk, FakeEnv, FakeLog, FakeStdin, FakeStdout }
import unix { FakeTerminal }
import extra/tui
import ./screen_helpers { Screen, everything, up }

const good_line = `{"time":"2027-01-06T09:00:00Z","server":"a","bounds_ms":[5],"counts":[1200,34]}`

fn disk_with_files() -> FakeDisk {
  var disk = FakeDisk.new()
  disk.files["a.jsonl"] = copy good_line.bytes
  disk.files["b.jsonl"] = good_line.replace(`"a"`, `"b"`).into_bytes()
  disk.files["bad.jsonl"] = concat(["\n", good_line.replace("1200,", "")])
  disk.files["empty.jsonl"] = []
  disk
}

fn run_with(args: List<Text>) -> u8 {
  Env.arguments = args
  main()
}

with Env = FakeEnv.new(),
  Fs, Disk, FileInfo, FileControl = disk_with_files(),
  Log = FakeLog.new(),
  Signals = FakeSignals.new(),
  Stdin = FakeStdin { input: [], stays_open: true },
  Stdout, Console = FakeStdout.new(),
  Terminal = FakeTerminal.new()

test "q quits, and the terminal is put back" {
  // If the q were lost, the program would rightly keep running.
  run_as_written()
  Stdin.after(2s, "q")
  expect run_with(["a.jsonl", "b.jsonl"]) == 0 and Terminal.mode is :normal
  expect Stdout.out.contains("2,468")
}

test "Ctrl-C isn't a success" {
  run_as_written()
  Stdin.after(1s, "\x03")
  expect run_with(["a.jsonl"]) == 130
}

test "the terminal is put back after SIGTERM" {
  run_as_written()  // If the signal were lost, the program would rightly keep running.
  Signals.after(1s, :term)
  _ = run_with(["a.jsonl"])
  expect Terminal.mode is :normal and Signals.exit_signal == :term
}

test "it says so if there's no terminal" {
  Terminal.attached = false
  expect run_with(["a.jsonl"]) == 1
    and Log.lines.any(line => line.contains("can't use the terminal"))
}

test "input that can't be loaded is reported, and nothing is shown" {
  (file, message) = each(
    ("bad.jsonl", "bad.jsonl:2: there must be one more count than there are bounds"),
    ("a.jsonl", "a.jsonl:1: a already has a histogram for 2027-01-06T09:00:00.000Z"),
    ("lost.jsonl", "lost.jsonl: no such file or folder"),
  )

  expect run_with(["a.jsonl", file]) == 1 and Stdout.out.is_empty()
  expect Log.lines == ["heatmap: {message}"]
}

fn stamped(time: Str) -> Text { good_line.replace("09:00:00", time) + "\n" }

test "a histogram that a second collector stamps within 30 seconds is refused" {
  run_as_written()
  Stdin.after(1s, "q")
  time = each("09:00:01", "08:59:30")
  Fs.files["both.jsonl"] = concat([stamped("09:00:00"), stamped(time)])
  Fs.files["copy.jsonl"] = stamped(time).into_bytes()
  (files, place): (List<Text>, Text) =
    each((["both.jsonl"], "both.jsonl:2"), (["a.jsonl", "copy.jsonl"], "copy.jsonl:1"))

  expect run_with(files) == 1 and Stdout.out.is_empty()
  expect Log.lines == [
    "heatmap: {place}: a already has the same histogram for 2027-01-06T09:00:00.000Z, within 30 seconds",
  ]
}

test "there has to be something to show" {
  expect run_with(["empty.jsonl"]) == 1
    and Log.lines == ["heatmap: there are no histograms to show"]
  expect run_with([]) == 2 and run_with(["--demo", "a.jsonl"]) == 2
}

test "--demo needs no files" {
  run_as_written()
  Stdin.after(1s, "q")
  expect run_with(["--demo"]) == 0 and Stdout.out.contains("2027-01-05")
}

// Runs the program, on two minutes by default. Each burst of keys arrives all at once, a second
// after the last. Returns the screen as it was before the program quit.
fn screen_of_run(bursts: [Text], args: List<Text> = ["a.jsonl", "later.jsonl"]) -> Screen {
  Fs.files["later.jsonl"] = good_line.replace("09:00", "09:01").into_bytes()
  Stdout.out = []
  for at, keys in bursts + ["q"] { Stdin.after(1s * (at + 1), keys) }
  expect run_with(args) == 0

  leaves_screen = Stdout.out.find_bytes("\x1b[?1049l") else panic("it puts the screen back")
  var screen = tui.Pane.new(80, 24, 0)
  _ = screen.push(Stdout.out[..leaves_screen])
  Screen.of(screen.frame(0), has_target: args.has("--target"))
}

test "README.md's two servers are merged at the bounds that they share, with LF or CR LF" {
  run_as_written()
  lines = [
    `{"time":"2027-01-06T09:00:00Z","server":"web-1","bounds_ms":[10,25,100],"counts":[70,20,5,5]}`,
    `{"time":"2027-01-06T09:00:00Z","server":"web-2","bounds_ms":[10,50,100],"counts":[80,15,4,1]}`,
  ]

  Fs.files["lf.jsonl"] = concat([lines[0], "\n", lines[1], "\n"])
  Fs.files["crlf.jsonl"] = concat([lines[0], "\r\n", lines[1], "\r\n"])
  (ups, count, first) = each(
    (0, "150 requests (75.0%)", "web-2 80 53.3%"),
    (1, "44 requests (22.0%)", "web-1 25 56.8%"),
    (2, "6 requests (3.0%)", "web-1 5 83.3%"),
  )

  screen = screen_of_run([up.repeat(ups)], ["lf.jsonl"])
  expect screen.count_line().starts_with(count) and screen.top_server() == first
  expect ups > 0 or screen.percentiles()[1].words().list().last_items(3) == ["web-1", "70", "46.7%"]
  expect screen_of_run([up.repeat(ups)], ["crlf.jsonl"]) == screen
}

test "Esc, Home, a, End frames everything, even if the keys arrive together" {
  run_as_written()
  expect screen_of_run(["l ", "\x1b\x1b[Ha\x1b[F"]).contains("2,468 requests (100%) in frame")
}

test "two keys do the same whether they arrive together or apart" {
  run_as_written()
  keys: List<Text> = [
    "h", "j", "k", "l", "H", "L", "+", "-", "[", "]", "0", " ", "a", "n", "p", "?", "\r", "\x1b",
    "\x1b[A", "\x1b[D", "\x1b[H", "\x1b[F", "\x1b[5~", "s", "u",
  ]

  (first, second) = (each(keys), each(keys))

  // These two together are how a terminal begins a key such as an arrow.
  if first + second == "\x1b[" { return }
  expect screen_of_run(["l ", first + second]) == screen_of_run(["l ", first, second])
}

test "the cells are colored where the terminal allows it, and are shaded otherwise" {
  run_as_written()
  (term, no_color, is_shaded) =
    each(("xterm-256color", false, false), ("xterm-256color", true, true), ("xterm", false, true))
  Env.vars["TERM"] = term
  if no_color { Env.vars["NO_COLOR"] = "1" }
  Stdin.after(1s, "q")
  expect run_with(["a.jsonl"]) == 0
  expect Stdout.out.contains("█") == is_shaded and Stdout.out.contains("48;5;229") == not is_shaded
}

test "--target works with files, and is written as other durations are" {
  run_as_written()
  (target, line): (Text, Text) = each(
    ("5ms", "Over 5ms: 34 of 1,234 requests (2.8%)"),
    ("0.0050s", "Over 5ms: 34 of 1,234 requests (2.8%)"),
    ("1000ms", "Over 1s: 0–34 of 1,234 requests (0%–2.8%)"),
  )

  expect screen_of_run([], ["a.jsonl", "--target", target]).target_line() == line
}

test "--target works with --demo, and leaves room for the percentiles and the hint" {
  run_as_written()
  screen = screen_of_run([everything], ["--demo", "--target", "250ms"])
  expect screen.target_line() == "Over 250ms: 13,589 of 1,223,166 requests (1.1%)"
  expect screen.percentiles().map(line => Text(line.cut(' ').0)) == ["p50", "p90", "p99", "p99.9"]
  expect screen.hint().starts_with("arrows ")
}

test "only the last --target is read" {
  run_as_written()
  screen = screen_of_run([everything], ["--demo", "--target", "1s", "--target", "250ms"])
  expect screen.target_line() == "Over 250ms: 13,589 of 1,223,166 requests (1.1%)"
}

test "a bad target is refused before any file is read" {
  value: List<Text> = each(["250"], ["fast"], ["-5ms"], ["1e3ms"], ["0.0000001ms"], [""], [])
  expect run_with(["lost.jsonl", "--target"] + value) == 2 and Stdout.out.is_empty()
  expect Log.lines[0].starts_with("heatmap: --target ")
}

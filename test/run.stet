// Runs the built program, PROGRAM, on a terminal of its own, with a whole day from 1,000 servers.
import exec
import io
import net
import tasks
import extra/tui

// Each histogram has 100 fast requests. From 09:00 to 10:00, web-7 also has 5,000 slow ones. Odd
// servers have a boundary at 20ms, where even ones have 25ms.
fn write_day() {
  io.save_with("day.jsonl", add => {
    for minute in 0..1440 {
      time = "2027-01-05T{(minute / 60).zero_pad(2)}:{(minute % 60).zero_pad(2)}:00Z"
      for server in 0..1000 {
        bounds = "1,2,5,10,{if server % 2 == 1 { 20 } else { 25 }},50,100,250,500,1000"
        slow = if server == 7 and minute / 60 == 9 { 5000 } else { 0 }
        add("\{\"time\":\"{time}\",\"server\":\"web-{server}\",")
        add("\"bounds_ms\":[{bounds}],\"counts\":[0,0,10,60,25,5,0,0,{slow},0,0]}\n")
      }
    }
  })
}

// Plays the program's output on `screen`, which is a terminal emulator, until that shows `text`.
fn wait_for(terminal: net.Conn, edit screen: tui.Pane, text: Str) {
  while not screen.frame(0).text().contains(text) {
    output = tasks.limit_waits(60s, () => terminal.next()) catch _ { none }
    _ = screen.push(output else panic("it didn't show {text}, but {screen.frame(0).text()}"))
  }
}

fn main() {
  write_day()
  program = Env.get("PROGRAM") else panic("PROGRAM isn't set")
  options = exec.Start {
    input: :terminal,
    output: :terminal,
    rows: 24,
    columns: 80,
    input_permit: exec.any_input(),
  }

  :started(child) =
    exec.start("{program} --target 250ms day.jsonl", options) else panic("it didn't start")
  terminal = Exec.stream(child, :input) else panic("it has no terminal")
  var screen = tui.Pane.new(80, 24, 0)
  for (keys, text) in [
    ("", "144,300,000 requests  20 min/column"),
    ("--[", "144,300,000 requests  1 h/column"),
    ("a\x1b[F", "144,300,000 requests (100%) in frame"),
    ("", "Over 250ms: 300,000 of 144,300,000 requests (0.2%)"),
    ("p", "300,000 requests (4.8%) in frame: >100ms, 2027-01-05 09:00–10:00"),
    ("", "Over 250ms: 300,000 of 6,300,000 requests (4.8%)"),
    ("", "p50    250ms–500ms    5ms–10ms       web-7        300,000   100%"),
    ("", "p90    250ms–500ms    10ms–50ms"),
    ("s", "> web-7     300,000   100%  98.0%  250ms–500ms      1"),
    ("x", "999 of 1,000 servers  by Requests"),
    ("\x1b", "two bands: none"),
    ("\x1b[Ha\x1b[F", "999 of 1,000 servers  2027-01-05 00:00–24:00 UTC  143,856,000 requests"),
    ("", "Over 250ms: 0 of 84,015,900 requests (0%)"),
    ("s/web-99\r", "11 with \"web-99\""),
    ("O", "11 of 1,000 servers"),
    ("us", "two bands: 09:00–10:00 (1 of 1)"),
  ] {
    terminal.add(keys.bytes)
    wait_for(terminal, edit screen, text)
  }

  // Read to the end, since it can't end while the terminal's buffer is full.
  terminal.add("q".bytes)
  while tasks.limit_waits(10s, () => terminal.next()) is not none {}
  if not exec.wait_for_end(child) is :exited(0) { panic("it didn't end cleanly") }
}

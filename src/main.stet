// heatmap [--target DURATION] FILE...
// heatmap [--target DURATION] --demo
//
// Loads histograms of response times, and shows them as a heat map until the user quits.
import cli
import io
import screen_io { ScreenIo }
import system
import terminal
import extra/term_ui as ui
import ./app { App }
import ./demo
import ./heat { Palette }
import ./histogram { Nanos }
import ./input
import ./target { Target }
import ./timeline { Timeline }
import ./view

// Shows a heat map of response times. Each line of a FILE is one server's histogram for a minute:
// {"time":"2027-01-06T09:00:00Z","server":"web-1","bounds_ms":[10,100],"counts":[70,25,5]}
// With a target, a line under the map says how many of the shown servers' requests took longer,
// in the minutes of the frame or cell, as in "Over 250ms: 360 of 5,200 requests (6.9%)".
// If the target isn't a boundary that the servers share, that may be a range, as in 0–360.
data Options {
  files: List<cli.File>,
  demo: Bool,       // show a made-up day
  target: Target?,  // the promised response time, such as 250ms or 0.5s
} where files.is_empty() == demo, "give either a FILE or --demo"

Options is cli.Cli { files as "FILE", target as "--target DURATION" }

data LoadFailure { message: Text }

fn load(files: [cli.File]) -> Timeline {
  // A line that's refused stops the loading.
  claim if succeeds { input.Loader.add_line never failed }

  var loader = input.Loader.new()
  for file in files {
    var line_number = 0
    io.reader(file.path()).each_line(line => {
      line_number += 1
      loader.add_line(line)
    }) catch e {
      message = match e {
        input.BadLine(bad) => "{file.path().display()}:{line_number}: {bad.reason}"
        io.Error(problem) => "{problem.unquoted()}"
      }

      fail LoadFailure { message }
    }
  }

  loader.finish() else fail LoadFailure { message: "there are no histograms to show" }
}

// How long the program has to finish after a signal such as SIGTERM.
const time_to_stop = 5s

// Takes over the terminal, runs the view until it ends, and then puts the terminal back.
fn run_on_screen(edit app: App, target: Nanos?) -> ui.Ending {
  palette: Palette = if terminal.palette(:output) is :ansi256 | :true_color {
    :colors
  } else {
    :shades
  }

  (ending, received) = terminal.full_screen(time_to_stop, screen => with ScreenIo = screen.io() {
    ui.run(
      edit app,
      // No key uses Alt, so an Esc that arrives with the next key is still an Esc.
      ui.Options { uses_mouse: false, uses_alt: false },
      (edit draft, edit provider) => with ui.View = edit provider {
        view.show(edit draft, palette, target)
      },
    )
  })

  // If a signal stopped the program, it exits by that signal once main has returned.
  if received is some(signal) { Signals.exit_with_signal(signal) }
  ending
}

fn main() -> u8 {
  options = cli.read<Options>("heatmap") catch e { return cli.report(e) }
  loaded = (if options.demo { demo.day() } else { load(options.files) }) catch e {
    return io.report(1, "heatmap: {system.unquoted_line(e.message)}")
  }

  var app = App.new(loaded)
  ending = run_on_screen(edit app, options.target?.nanos) catch e {
    return io.report(1, "heatmap: can't use the terminal: {e}")
  }

  match ending {
    :quit => 0
    :interrupted => 130  // as a shell reports Ctrl-C
  }
}

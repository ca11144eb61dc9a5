// What the screen shows, and what each key does.
import extra/term_ui as ui
import extra/tui
import ./app { App, Command }
import ./details_view
import ./heat { Palette }
import ./histogram { Nanos }
import ./list_view
import ./map_view

const moving_hint = "arrows move  space frame  +/- zoom  0 all  n split  s servers  ? keys  q quit"

const framing_hint =
  "arrows stretch  a all durations  enter zoom  esc drop  s servers  ? keys  q quit"

// The target isn't part of the app, so nothing that the app works out can depend on it.
pub fn show(edit app: App, palette: Palette, target: Nanos? = none) {
  if app.list is some(list) {
    list_view.show(edit app, list)
  } else {
    show_map(edit app, palette, target)
  }

  if ui.is_pressed(:char('q')) { ui.quit() }
  if ui.is_pressed(:char('?')) { app.is_help_open = true }
  if app.is_help_open { show_help(edit app) }
}

fn show_map(edit app: App, palette: Palette, target: Nanos?) {
  ui.with_size((width, height) => {
    map_height = height - details_view.height(target) - 1
    room = map_view.room_in(app, width, map_height) else return ui.text("The window is too small.")

    // This isn't in a handler, but it changes nothing after the first pass at each size.
    app.resize(room)
    ui.canvas((edit frame) => map_view.draw(edit frame, app, palette))
    details_view.show(app, width, target)
    ui.label(if app.is_framing() { framing_hint } else { moving_hint }, style: tui.Style {
      dim: true,
    })
  })

  ui.on_event(event => {
    :key(key, :plain) = event else return false
    app.apply(command_for(key) else return false)
    true
  })
}

const key_guide: List<(Text, Text)> = [
  ("arrows, h j k l", "move the cursor, or stretch the frame"),
  ("PgUp PgDn, H L", "move further in time"),
  ("Home End", "go to the first or the last minute"),
  ("space, Esc", "start a frame at the cursor, or drop it"),
  ("a", "frame all durations"),
  ("n p", "frame the next or previous slow band"),
  ("+ -, ] [", "zoom in or out in time, or in duration"),
  ("Enter, 0", "zoom in time to the frame, or out to show everything"),
  ("s, u", "open or close the list of servers, or show every server"),
  ("q", "quit"),
]

const list_key_guide: List<(Text, Text)> = [
  ("x, o", "hide or show the selected server, or show only that one"),
  ("X, O", "hide all the listed servers, or show only those"),
  ("/, Tab", "search the names, or order by Requests, Own or Lacks"),
]

fn show_keys(guide: [(Text, Text)]) {
  for (keys, action) in guide { ui.label(keys.pad_end(17) + action) }
}

// This has to fit 80 by 24.
fn show_help(edit app: App) {
  ui.dialog("help", "Keys", width: :fixed(80), () => {
    show_keys(key_guide)
    ui.text(
      "Above the map, ━ marks two bands, and ? marks a minute whose servers share too few boundaries to tell. A range such as 5ms–10ms means over 5ms and at most 10ms. Esc closes this."
    )
    ui.separator()
    ui.label("In the list, Up, Down, j, k, PgUp, PgDn, Home and End select a server.")
    show_keys(list_key_guide)
    ui.text(
      "Requests are a server's in the frame or cell, and Share is their part of its count. Own is their part of all the server's requests in those minutes, and p99 is of all those. Lacks is how many boundaries it's missing that at least half of the shown servers with requests have."
    )
    if ui.is_pressed(:escape) or ui.is_pressed(:char('?')) { app.is_help_open = false }
    if ui.is_pressed(:char('q')) { ui.quit() }
  })
}

table command_for(key: tui.Key) -> Command? {
  :left or :char('h')      => :left
  :right or :char('l')     => :right
  :up or :char('k')        => :up
  :down or :char('j')      => :down
  :page_up or :char('H')   => :leap_left
  :page_down or :char('L') => :leap_right
  :home                    => :first
  :end                     => :last
  :char('+') or :char('=') => :zoom_in
  :char('-')               => :zoom_out
  :char(']')               => :finer_rows
  :char('[')               => :coarser_rows
  :char('0')               => :show_all
  :enter                   => :zoom_to_patch
  :char(' ')               => :toggle_frame
  :escape                  => :drop_frame
  :char('a')               => :frame_all_durations
  :char('n')               => :next_period
  :char('p')               => :previous_period
  :char('s')               => :list_servers
  :char('u')               => :show_every_server
  _                        => none
}

// What the screen shows, and what each key does.
import extra/term_ui as ui
import extra/tui
import ./app { App, Command }
import ./details_view
import ./heat { Palette }
import ./map_view

const moving_hint = "arrows move  space frame  +/- zoom  0 all  n next split  q quit"
const framing_hint = "arrows stretch  a all durations  enter zoom to it  esc drop it  q quit"

pub fn show(edit app: App, palette: Palette) {
  ui.with_size((width, height) => {
    map_height = height - details_view.height - 1
    room = map_view.room_in(app, width, map_height) else return ui.text("The window is too small.")

    // This isn't in a handler, but it changes nothing after the first pass at each size.
    app.resize(room)
    ui.canvas((edit frame) => map_view.draw(edit frame, app, palette))
    details_view.show(app)
    ui.label(if app.is_framing() { framing_hint } else { moving_hint }, style: tui.Style {
      dim: true,
    })
  })

  if ui.is_pressed(:char('q')) { ui.quit() }
  ui.on_event(event => {
    :key(key, :plain) = event else return false
    app.apply(command_for(key) else return false)
    true
  })
}

table command_for(key: tui.Key) -> Command? {
  :left or :char('h')      => :left
  :right or :char('l')     => :right
  :up or :char('k')        => :up
  :down or :char('j')      => :down
  :page_up or :char('H')   => :leap_left
  :page_down or :char('L') => :leap_right
  :home                    => :first
  :end                     => :last
  :char('+') or :char('=') => :zoom_in
  :char('-')               => :zoom_out
  :char(']')               => :finer_rows
  :char('[')               => :coarser_rows
  :char('0')               => :show_all
  :enter                   => :zoom_to_patch
  :char(' ')               => :toggle_frame
  :escape                  => :drop_frame
  :char('a')               => :frame_all_durations
  :char('n')               => :next_split
  :char('p')               => :previous_split
  _                        => none
}

// Shows the list of servers in place of the map, and takes its keys.
import extra/term_ui as ui
import extra/tui { Run, Style }
import ./app { App, ListCommand }
import ./details_view
import ./labels
import ./server_list { Choice, Entry, ServerList }

const hint = "x hide or show  o only  u all  / search  tab order  esc close  ? keys  q quit"
const search_hint = "X hide these  O only these  u all  / search  esc close  ? keys  q quit"
const refusal = "That would leave no server shown, so nothing has changed."

const muted = Style { dim: true }
const warning = Style { color: :yellow, bold: true }

pub fn show(edit app: App, list: ServerList) {
  rows = list.listed()
  found = if list.search.is_empty() {
    ""
  } else {
    "  {rows.size.with_commas()} with \"{list.search}\""
  }

  ui.styled_text(
    runs: [
      Run { text: labels.shown_servers(app.is_shown), style: Style { bold: true } },
      Run { text: "  by {list.order.title}{found}" },
    ],
    wraps: false,
  )

  details_view.show_count(app, wraps: true)
  selected = rows.find_where(entry => entry.server == list.selected) else 0
  ui.with_size((width, _) => {
    moved_to = show_table(app, rows, selected, width)
    if moved_to != selected { app.apply_to_list(:select_row(moved_to)) }
  })

  match list.footer {
    :typing(text) => return show_search_field(edit app, text)
    :refusal => ui.label(refusal, style: warning)
    :hint => ui.label(if list.search.is_empty() { hint } else { search_hint }, style: muted)
  }

  take_keys(edit app, selected)
}

// The field takes every letter, so q doesn't quit.
fn show_search_field(edit app: App, typed: Str) {
  var text = Text(typed)
  ui.row(() => {
    ui.label("/")
    is_entered = ui.text_input("search", edit text, placeholder: "part of a name, then Enter")
    if is_entered { app.apply_to_list(:search(text)) }
    app.apply_to_list(:set_footer(if is_entered { :hint } else { :typing(text) }))
  })

  ui.focus("search")  // This is in every pass, so that Tab can't leave the field.
  if ui.is_pressed(:escape) { app.apply_to_list(:set_footer(:hint)) }
}

fn take_keys(edit app: App, selected_row: Int) {
  // A refusal lasts until the next key, even one that the table takes.
  ui.intercept_keys(_ => {
    app.apply_to_list(:set_footer(:hint))
    false
  })

  if ui.is_pressed(:char('/')) { app.apply_to_list(:set_footer(:typing(""))) }
  ui.on_event(event => {
    :key(key, :plain) = event else return false
    if choice_for(key) is some(choice) {
      if not app.choose(choice) { app.apply_to_list(:set_footer(:refusal)) }
    } else {
      app.apply_to_list(command_for(key, selected_row) else return false)
    }

    true
  })
}

table choice_for(key: tui.Key) -> Choice? {
  :char('x') => :toggle_selected
  :char('o') => :only_selected
  :char('X') => :hide_listed
  :char('O') => :only_listed
  :char('u') => :every_server
  _          => none
}

// The table takes the other keys that move the selection.
table command_for(key: tui.Key, row: Int) -> ListCommand? {
  :char('k')            | _ => :select_row(row - 1)
  :char('j')            | _ => :select_row(row + 1)
  :tab                  | _ => :next_order
  :escape or :char('s') | _ => :close
  _                     | _ => none
}

const figure_titles: List<Text> = ["Requests", "Share", "Own", "p99", "Lacks"]
const marker_width = 2
const scroll_bar_width = 1

// `framed` is all of the patch's requests.
fn figure_cells(entry: Entry, framed: Int) -> List<Text> {
  own = entry.figures else return ["hidden", "", "", "", ""]
  [
    own.requests.with_commas(),
    labels.share(own.requests, framed),
    if own.merged.total() == 0 { "none" } else { labels.share(own.requests, own.merged.total()) },
    own.p99().map(range => labels.band(range)) else "none",
    own.lacks.with_commas(),
  ]
}

// Returns the row that's selected after any key. The names get the room that the figures leave.
fn show_table(app: App, rows: [Entry], selected: Size, width: Int) -> Size {
  cells = rows.map(entry => figure_cells(entry, app.summary?.framed.count else 0))

  // The table leaves a gap of only one, so each figure has a space of its own too.
  widths = List.filled_by(figure_titles.size, at => {
    1 + max(cells.map(row => tui.display_width(row[at])).max() else 0, figure_titles[at].size)
  })

  longest = rows.map(entry => tui.display_width(entry.name)).max() else 0
  room = width - widths.sum(it => it + 1) - marker_width - scroll_bar_width
  name_width = max(min(longest, room), "Server".size)

  var columns: List<ui.TableColumn> = [
    ui.TableColumn { title: "  Server", width: :fixed(marker_width + name_width) },
  ]
  for at, heading in figure_titles {
    columns.push(ui.TableColumn { title: heading, width: :fixed(widths[at]), align: :right })
  }

  ui.table_list("servers", columns, rows.size, selected, cell: (row, column) => {
    style = if rows[row].figures is none { muted } else { Style {} }
    if column == 0 {
      name = labels.server(rows[row].name, app.loaded.servers, name_width)
      ui.label("{if row == selected { ">" } else { " " }} {name}", style: style)
    } else {
      ui.label(cells[row][column - 1], style: style, align: :right)
    }
  })
}

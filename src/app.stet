// What the user is looking at, and how each command changes that. This module knows nothing about
// the terminal.
import ./grid { Columns }
import ./histogram { Band, Nanos, Positive, any_duration, top }
import ./patch { Patch, Summary, summarize }
import ./periods { Period, find_periods }
import ./rows { Boundaries, Rows }
import ./server_list { Choice, Footer, ServerList, are_entries_of, entries_of }
import ./timeline { Span, Timeline, all_have_ends, reports_of, requests_within }
import ./traffic { Batch, batches_shown, hiding_stays_true, is_record_of }

// How many columns and rows the screen has room for, beside a duration axis that's `gutter` wide.
pub data Room { columns: Int, rows: Int, gutter: Int = 0 } where columns >= 2 and rows >= 2

fn Room.is_same_window(self, other: Room) -> Bool {
  @rows == other.rows and @gutter + @columns == other.gutter + other.columns
}

// The cursor is a time and a duration, and not a cell, so that it stays put through a zoom.
pub data Point { minute: Int, duration: Nanos }

pub type Command =
  | left
  | right
  | up
  | down
  | leap_left
  | leap_right
  | first
  | last
  | zoom_in
  | zoom_out
  | finer_rows
  | coarser_rows
  | show_all
  | zoom_to_patch
  | toggle_frame
  | drop_frame
  | frame_all_durations
  | next_period
  | previous_period
  | list_servers
  | show_every_server

pub type ListCommand = select_row(Int) | next_order | search(Text) | set_footer(Footer) | close

// The state is copied for each key, so its large parts are shared between the copies.
pub type App {
  // The time axis covers all that was loaded. Everything else comes from `timeline`, which has just
  // the shown servers' reports.
  pub readonly loaded: Frozen<Timeline>,
  pub readonly is_shown: List<Bool>,
  pub readonly timeline: Frozen<Timeline>,
  pub readonly boundaries: Frozen<Boundaries>,
  pub readonly periods: Frozen<List<Period>>,
  pub readonly room: Room = Room { columns: 2, rows: 2 },
  // These cover the whole map, including any part that's scrolled out of view.
  pub readonly columns: Columns,
  pub readonly rows: Rows,
  pub readonly first_column: Int = 0,
  pub readonly first_row: Int = 0,
  pub readonly cursor: Point,
  // What the details are of: the frame if there is one, or else the cursor's cell. A frame is kept
  // as minutes and durations, so a zoom doesn't change it.
  pub readonly patch: Patch,
  pub readonly summary: Frozen<Summary>? = none,
  // This is none unless the list of servers is open.
  pub readonly list: ServerList? = none,
  pub is_help_open: Bool = false,
  // The corner of the frame that stays where it is as the cursor moves.
  anchor: Patch? = none,
  // The most boundaries that the rows may use.
  row_limit: Positive = 1,
  // Until the user zooms, the map is fitted again whenever the window changes.
  is_zoomed: Bool = false,
}
  claim @is_shown.size == @loaded.servers.size and @timeline.is_part_of(@loaded, @is_shown)
  claim shown_part(@loaded, @is_shown) is some(fresh) and @timeline == fresh

  // The details, the list and the marks are never out of date.
  claim match @summary {
    some(summary) => summarize(@timeline, @patch) is some(fresh) and summary == fresh
    none => summarize(@timeline, @patch) is none
  }
  claim if @list is some(list) {
    are_entries_of(list.entries, @timeline, @is_shown, widened(@patch, @summary))
  }
  claim @periods == find_periods(@timeline)

  // The patch has been widened enough for the list, whose requests add up to the patch's count.
  claim all_have_ends(@timeline.reports_in(@patch.span), widened(@patch, @summary).band)
  claim requests_within(@timeline.reports_in(@patch.span), widened(@patch, @summary).band)
    == (@summary?.framed.count else 0)
  claim if @list is some(list) {
    list.entries.sum(entry => entry.requests()) == (@summary?.framed.count else 0)
  }

  // At any zoom, the columns are those that `zooming_keeps_every_request` is about.
  claim @columns == Columns.covering(@loaded.span(), @columns.step)

  // No key changes what was loaded.
  claim every method { identical(@loaded, old @loaded) }

// With every server shown, there's no second timeline to make or keep.
fn shown_part(loaded: Frozen<Timeline>, is_shown: [Bool]) -> Frozen<Timeline>? {
  proved require is_shown.size == loaded.servers.size
  claim (result is none) == loaded.reports_from(is_shown).is_empty()
  claim if result is some(part) { part.is_part_of(loaded, is_shown) }

  if is_shown.has(false) { loaded.only(is_shown).map(part => Frozen.of(part)) } else { loaded }
}

// The patch that the details are really of.
fn widened(patch: Patch, summary: Frozen<Summary>?) -> Patch {
  Patch { span: patch.span, band: summary?.framed.band else patch.band }
}

pub fn App.widened_patch(self) -> Patch { widened(@patch, @summary) }

// Works out a patch's summary, and brings the list up to date if it's open. It takes fields and not
// the App, whose claims don't hold again until these two are stored.
fn details_of(
  timeline: Timeline,
  is_shown: [Bool],
  patch: Patch,
  take list: ServerList?,
) -> (Frozen<Summary>?, ServerList?) {
  proved require is_shown.size == timeline.servers.size
  proved require every report in reports_of(timeline.minutes) { is_shown[report.server] }

  summary = summarize(timeline, patch).map(it => Frozen.of(it))
  if edit list is some(open) {
    open.entries = entries_of(timeline, is_shown, widened(patch, summary))
  }

  (summary, list)
}

pub fn App.new(take loaded: Timeline) -> App {
  claim identical(result.loaded, old loaded) and identical(result.timeline, old loaded)
  claim not result.is_shown.has(false)

  timeline = Frozen.of(loaded)
  boundaries = Boundaries.of(timeline)
  median = timeline.minutes[0].merged.percentile(any_duration, 500)
  whole = Patch { span: timeline.span(), band: any_duration }
  is_shown = List.filled(timeline.servers.size, true)
  (summary, list) = details_of(timeline, is_shown, whole, none)
  var app = App {
    patch: whole,
    summary,
    list,
    cursor: Point { minute: timeline.span().start, duration: median?.up_to else 0 },
    columns: Columns.covering(timeline.span(), 1),
    rows: Rows.new(boundaries, 1),
    boundaries: Frozen.of(boundaries),
    periods: Frozen.of(find_periods(timeline)),
    is_shown,
    loaded: timeline,
    timeline,
  }

  app.apply(:show_all)
  app
}

pub fn App.resize(edit self, room: Room) {
  claim if (old self).is_framing() { @is_framing() and @patch == old @patch }

  if room == @room { return }

  // Hiding a server can change the gutter, and that mustn't change the zoom.
  should_fit = not @is_zoomed and not room.is_same_window(@room)
  @room = room
  if should_fit { @show_all() }
  @follow_cursor()
}

pub fn App.apply(edit self, command: Command) {
  // A zoom never changes a frame, and so never changes its details.
  claim if (old self).is_framing()
      and command is :zoom_in | :zoom_out | :finer_rows | :coarser_rows | :show_all
        | :zoom_to_patch {
    @is_framing() and @patch == old @patch
  }

  // Nor does listing the servers, or showing them again.
  claim if (old self).is_framing() and command is :list_servers | :show_every_server {
    @is_framing() and @patch == old @patch
  }

  // Moving up or down keeps a frame's minutes, and moving in time keeps its durations.
  claim if (old self).is_framing() and command is :up | :down {
    @is_framing() and @patch.span == old @patch.span
  }

  claim if (old self).is_framing()
      and command is :left | :right | :leap_left | :leap_right | :first | :last {
    @is_framing() and @patch.band == old @patch.band
  }

  // Only one key brings hidden servers back, and it brings them all.
  claim if command is :show_every_server { not @is_shown.has(false) }
  claim if command is not :show_every_server { @is_shown == old @is_shown }

  // Home and End reach the two ends of the timeline, at any zoom.
  claim if command is :first { @cursor.minute == @loaded.span().start }
  claim if command is :last { @cursor.minute == @loaded.span().end - 1 }

  // With the cursor in a period, n and p always end on a slow band, whatever was framed.
  claim if command is :next_period | :previous_period
      and any period in @periods { period.span.holds((old @cursor).minute) } {
    @is_framing() and any period in @periods { @patch == slow_band_of(period) }
  }

  leap = @shown_columns().count.ceil_div(6)
  match command {
    :left => @move_across(-1)
    :right => @move_across(1)
    :up => @move_up(1)
    :down => @move_up(-1)
    :leap_left => @move_across(-leap)
    :leap_right => @move_across(leap)
    :first => @move_to(@loaded.span().start)
    :last => @move_to(@loaded.span().end - 1)
    :zoom_in => @set_step(grid.shorter_step(@columns.step))
    :zoom_out => if @columns.step < @loaded.span().size() {
      @set_step(grid.longer_step(@columns.step))
    }
    :finer_rows => @zoom_rows(@row_limit * 2)
    :coarser_rows => @zoom_rows(@row_limit.ceil_div(2))
    :show_all => @show_all()
    :zoom_to_patch => @zoom_to(@patch.span)
    :toggle_frame => @anchor = if @is_framing() { none } else { @patch }
    :drop_frame => @anchor = none
    :frame_all_durations => {
      @anchor = Patch { span: (@anchor else @patch).span, band: any_duration }
      @select(Patch { span: @patch.span, band: any_duration })
    }
    :next_period => if @period_ahead() is some(period) { @frame_slow_band(period) }
    :previous_period => if @period_behind() is some(period) { @frame_slow_band(period) }
    :list_servers => @open_list()
    :show_every_server => _ = @show_only(List.filled(@is_shown.size, true))
  }

  @follow_cursor()
}

// The summary is already up to date, and a large frame's is slow to work out again.
fn App.open_list(edit self) {
  claim identical(self, App { ..old self, list: @list }) and @list is not none

  @list = ServerList.new(entries_of(@timeline, @is_shown, @widened_patch()))
}

// This does nothing if the list is closed.
pub fn App.apply_to_list(edit self, command: ListCommand) {
  claim @columns == old @columns and @cursor == old @cursor
  claim if (old self).is_framing() { @is_framing() and @patch == old @patch }

  edit list = @list else return
  match command {
    :select_row(row) => list.select_row(row)
    :next_order => list.order = list.order.next()
    :search(text) => list.search_for(text)
    :set_footer(footer) => list.footer = footer
    :close => @list = none
  }
}

// Hides or shows servers from the list, if it's open. Returns false if that would leave none shown.
pub fn App.choose(edit self, choice: Choice) -> Bool {
  claim result or identical(self, old self)
  claim @columns == old @columns and @cursor == old @cursor
  claim if (old self).is_framing() { @is_framing() and @patch == old @patch }

  list = @list else return true
  @show_only(list.shown_after(choice))
}

// Returns false, and changes nothing, if that would leave nothing to show.
pub fn App.show_only(edit self, take is_shown: List<Bool>) -> Bool {
  proved require is_shown.size == @is_shown.size
  claim result == not @loaded.reports_from(old is_shown).is_empty()
  claim if result { @is_shown == old is_shown } else { identical(self, old self) }

  // The zoom in time, the cursor and the frame stay as they were.
  claim @columns == old @columns and @cursor == old @cursor
  claim if (old self).is_framing() { @is_framing() and @patch == old @patch }

  if is_shown == @is_shown { return true }
  @timeline = shown_part(@loaded, is_shown) else return false
  @is_shown = is_shown
  @boundaries = Frozen.of(Boundaries.of(@timeline))
  @periods = Frozen.of(find_periods(@timeline))
  (@summary, @list) = details_of(@timeline, @is_shown, @patch, @list)
  @set_row_limit(@room.rows - 1)
  @follow_cursor()
  true
}

// So all that's proved of a timeline's counts and ranges is true of the shown servers' requests.
pub proof fn map_is_of_shown_servers(app: App, traffic: [Batch]) {
  require is_record_of(app.loaded, traffic)
  claim is_record_of(app.timeline, batches_shown(traffic, app.is_shown))
  claim every minute in app.timeline.minutes { app.loaded.span().holds(minute.number) }

  hiding_stays_true(app.loaded, app.timeline, app.is_shown, traffic)
}

// Whatever was hidden in between, the same servers and the same patch give the same figures.
pub proof fn hiding_leaves_no_trace(before: App, after: App) {
  require before.loaded == after.loaded,
    before.is_shown == after.is_shown,
    before.patch == after.patch
  claim before.summary == after.summary and before.periods == after.periods
}

// The same servers and minutes give the same line about a target, at any zoom and in any band.
pub proof fn same_minutes_same_count_over(a: App, b: App, target: Nanos) {
  require a.loaded == b.loaded, a.is_shown == b.is_shown, a.patch.span == b.patch.span
  claim if summarize(a.timeline, a.patch) returns _ and summarize(b.timeline, b.patch) returns _ {
    a.summary?.merged.total() == b.summary?.merged.total()
      and a.summary?.overall_count_over(target) == b.summary?.overall_count_over(target)
  }
}

pub fn App.shown_servers(self) -> List<Text> {
  var names = List<Text>()
  for server, name in @loaded.servers {
    if @is_shown[server] { names.push(name) }
  }

  names
}

pub fn App.is_framing(self) -> Bool { @anchor is not none }

pub fn App.cursor_column(self) -> Int { @columns.column_of(@cursor.minute) }
pub fn App.cursor_row(self) -> Int { @rows.row_of(@cursor.duration) }

pub fn App.shown_columns(self) -> Columns {
  Columns {
    start: @columns.span_of(@first_column).start,
    step: @columns.step,
    count: min(@columns.count, @room.columns),
  }
}

pub fn App.shown_row_count(self) -> Int { min(@rows.count(), @room.rows) }

// The part of `span` that's on the time axis, which it has to overlap.
pub fn App.trimmed(self, span: Span) -> Span {
  whole = @loaded.span()
  Span { start: max(span.start, whole.start), end: min(span.end, whole.end) }
}

fn App.move_across(edit self, by: Int) { @move_to(@columns.span_of(@cursor_column() + by).start) }

// A move past either end of the timeline stops at that end.
fn App.move_to(edit self, minute: Int) {
  whole = @loaded.span()
  @cursor.minute = minute.clamp(whole.start, whole.end - 1)
  if @anchor is some(anchor) {
    @select(Patch { span: anchor.joined(@cursor_cell()).span, band: @patch.band })
  }
}

fn App.move_up(edit self, by: Int) {
  row = (@cursor_row() + by).clamp(0, @rows.count() - 1)
  @cursor.duration = @rows.band_of(row).up_to
  if @anchor is some(anchor) {
    @select(Patch { span: @patch.span, band: anchor.joined(@cursor_cell()).band })
  }
}

fn App.cursor_cell(self) -> Patch {
  Patch { span: @trimmed(@columns.span_of(@cursor_column())), band: @rows.band_of(@cursor_row()) }
}

fn App.has_framed(self, period: Period) -> Bool { @is_framing() and @patch.span == period.span }

// The period whose minutes are framed is passed over, unless there's nowhere else to go.
fn App.period_ahead(self) -> Period? {
  claim @leads_to_period(result)

  @periods.first_where(it => it.span.end > @cursor.minute and not @has_framed(it))
    else @periods.first_where(it => @has_framed(it))
}

fn App.period_behind(self) -> Period? {
  claim @leads_to_period(result)

  @periods.last_where(it => it.span.start <= @cursor.minute and not @has_framed(it))
    else @periods.first_where(it => @has_framed(it))
}

// Whether this is one of the periods, or else the cursor is in none.
spec fn App.leads_to_period(self, found: Period?) -> Bool {
  match found {
    some(period) => @periods.has(period)
    none => every period in @periods { not period.span.holds(@cursor.minute) }
  }
}

fn slow_band_of(period: Period) -> Patch {
  Patch { span: period.span, band: Band { above: period.divide, up_to: top } }
}

// A slow band has no upper limit, so its top is this sliver. It's within the top row at any zoom,
// so a frame that's anchored there reaches down to the cursor's row and no further.
const slowest_sliver = Band { above: top - 1, up_to: top }

// The cursor goes to the band's lower left corner and the anchor to its upper right, so the arrows
// adjust the frame from the lower left.
fn App.frame_slow_band(edit self, period: Period) {
  claim @is_framing() and @patch == slow_band_of(period) and @periods == old @periods

  span = period.span
  @cursor = Point { minute: span.start, duration: period.divide + 1 }
  @anchor = Patch { span: Span { start: span.end - 1, end: span.end }, band: slowest_sliver }
  @select(slow_band_of(period))
  @center_on(span)
}

fn App.select(edit self, patch: Patch) {
  if patch == @patch { return }
  @patch = patch
  (@summary, @list) = details_of(@timeline, @is_shown, @patch, @list)
}

// Zooms in time, around the cursor.
fn App.set_step(edit self, step: Positive) {
  @columns = Columns.covering(@loaded.span(), step)
  @first_column = @cursor_column() - @room.columns / 2
  @is_zoomed = true
}

fn App.zoom_rows(edit self, limit: Positive) {
  @set_row_limit(limit)
  @is_zoomed = true
}

// Chooses the rows, and scrolls to those around the cursor.
fn App.set_row_limit(edit self, limit: Positive) {
  @row_limit = min(limit, max(@boundaries.all.size, 1))
  @rows = Rows.new(@boundaries, @row_limit)
  @first_row = @cursor_row() - @room.rows / 2
}

fn App.zoom_to(edit self, span: Span) {
  @set_step(grid.step_to_fit(span, @room.columns))
  @center_on(span)
}

fn App.center_on(edit self, span: Span) {
  width = Columns.covering(span, @columns.step).count
  @first_column = @columns.column_of(span.start) - (@room.columns - width) / 2
}

fn App.show_all(edit self) {
  @set_step(grid.step_to_fit(@loaded.span(), @room.columns))
  @set_row_limit(@room.rows - 1)
  @is_zoomed = false
}

fn App.follow_cursor(edit self) {
  if not @is_framing() { @select(@cursor_cell()) }
  @first_column = scrolled(@first_column, @cursor_column(), @room.columns, @columns.count)
  @first_row = scrolled(@first_row, @cursor_row(), @room.rows, @rows.count())
}

// The nearest start to `first` for a window of `room` that shows `cursor` and wastes no room.
fn scrolled(first: Int, cursor: Int, room: Positive, count: Int) -> Int {
  require 0 <= cursor < count
  claim 0 <= result <= cursor < result + min(room, count) <= count

  first.clamp(cursor - room + 1, cursor).clamp(0, max(count - room, 0))
}

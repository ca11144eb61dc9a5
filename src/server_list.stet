// The list of servers: its order, its search, and which one is selected. This module knows nothing
// about the terminal.
import ./figures { Figures }
import ./patch { Patch }
import ./timeline { Timeline, all_have_ends, requests_within }

// `server` is a position in the timeline's `servers`. A hidden one has no figures.
pub data Entry { server: Size, name: Text, figures: Figures? }

pub spec fn Entry.requests(self) -> Int {
  if @figures is some(own) { own.requests } else { 0 }
}

// Whether there's an entry for each server in turn, with its figures unless it's hidden.
pub spec fn are_entries_of(
  entries: [Entry],
  timeline: Timeline,
  is_shown: [Bool],
  patch: Patch,
) -> Bool {
  entries.size == timeline.servers.size and every server, entry in entries {
    entry.server == server
      and entry.name == timeline.servers[server]
      and is_shown.get(server) == (entry.figures is not none)
      and if entry.figures is some(own) {
        own.are_of(server, timeline.reports_in(patch.span), patch.band)
      }
  }
}

// `timeline` has just the shown servers' reports, and `patch` has already been widened.
pub fn entries_of(timeline: Timeline, is_shown: [Bool], patch: Patch) -> Frozen<List<Entry>> {
  spec reports = timeline.reports_in(patch.span)
  proved require is_shown.size == timeline.servers.size and all_have_ends(reports, patch.band)
  proved require every report in reports { is_shown[report.server] }
  claim are_entries_of(result, timeline, is_shown, patch)
  claim result.sum(entry => entry.requests()) == requests_within(reports, patch.band)

  all = figures.by_server(timeline, patch.span, patch.band)
  var entries = List<Entry>()
  for server, own in all {
    invariant entries.sum(entry => entry.requests()) == all[..server].sum(done => done.requests)

    name = timeline.servers[server]
    entries.push(Entry { server, name, figures: if is_shown[server] { own } else { none } })
  }

  Frozen.of(entries)
}

pub table Order | title: Str {
  requests      | "Requests"
  own           | "Own"
  lacks         | "Lacks"
}

pub table Order.next(self) -> Order {
  :requests => :own
  :own      => :lacks
  :lacks    => :requests
}

// What a server is ordered by, as a numerator and a denominator, so that shares compare exactly.
fn Order.value_of(self, own: Figures) -> (Int, Int) {
  match self {
    :requests => (own.requests, 1)
    :own => if own.merged.total() == 0 { (-1, 1) } else { (own.requests, own.merged.total()) }
    :lacks => (own.lacks, 1)
  }
}

// The greatest comes first and the hidden come last, and ties go by name.
fn Order.is_before(self, a: Entry, b: Entry) -> Bool {
  (ours, theirs) = match (a.figures, b.figures) {
    (some(first), some(second)) => (@value_of(first), @value_of(second))
    (some(_), none) => return true
    (none, some(_)) => return false
    (none, none) => return a.name < b.name
  }

  (left, right) = (i128(ours.0) * theirs.1, i128(theirs.0) * ours.1)
  left > right or (left == right and a.name < b.name)
}

// What the line below the list shows.
pub type Footer =
  | hint
  | typing(Text)  // a search that isn't used until Enter
  | refusal       // The last key would have left no server shown.

pub data ServerList {
  entries: Frozen<List<Entry>>,
  order: Order = :requests,
  search: Text = "",
  // This is a server and not a row, so that it stays with that server when the order changes. It's
  // one of those that are listed, unless none is.
  selected: Size = 0,
  footer: Footer = :hint,
}

pub fn ServerList.new(take entries: Frozen<List<Entry>>) -> ServerList {
  claim result.entries == old entries

  var list = ServerList { entries }
  list.select_row(0)
  list
}

fn ServerList.lists(self, entry: Entry) -> Bool { entry.name.contains(@search) }

// The rows, from the top.
pub fn ServerList.listed(self) -> List<Entry> {
  claim is_permutation(result, @entries.filter(entry => entry.name.contains(@search)))
  claim if @search.is_empty() { is_permutation(result, @entries) }

  var rows = @entries.filter(entry => @lists(entry))
  rows.sort_with((a, b) => @order.is_before(a, b))
  rows
}

// The selection stays where it is if there's no such row.
pub fn ServerList.select_row(edit self, row: Int) {
  if @listed().get(row) is some(entry) { @selected = entry.server }
}

pub fn ServerList.search_for(edit self, text: Str) {
  @search = text
  if not @lists(@entries[@selected]) { @select_row(0) }
}

pub type Choice = toggle_selected | only_selected | hide_listed | only_listed | every_server

// Whether each server would be shown, by position.
pub fn ServerList.shown_after(self, choice: Choice) -> List<Bool> {
  claim result.size == @entries.size

  @entries.map(entry => {
    is_shown = entry.figures is not none
    is_listed = @lists(entry)
    is_selected = is_listed and entry.server == @selected
    match choice {
      :toggle_selected => is_shown != is_selected
      :only_selected => is_selected
      :hide_listed => is_shown and not is_listed
      :only_listed => is_listed
      :every_server => true
    }
  })
}

# Notes

## Rules that must always hold
1. Zooming never loses or invents a request.
2. The true percentile is always inside the range that I'm shown, for a frame and for each server in the list.
3. Histograms are combined only at the boundaries that they share, so no count is ever split by a guess.
4. A histogram with no requests has every boundary, so it never changes a count, a percentile's range or a marked period.
5. A frame's count is exactly the requests inside it, and its servers' counts add up to that, in the details and in the list.
6. Input that's damaged or loaded twice is refused, and never quietly skipped or counted again. The same histogram stamped twice within 30 seconds is never counted twice.
7. A period is marked when its traffic has two bands, and not when one band merely moves or spreads.
8. With servers hidden, every count, range and period is what I'd get by loading only the shown ones. So showing them again leaves a frame's figures exactly as they were.
9. The true number of requests over the target is the one that I'm shown, or is inside the range, and one that took exactly that long met it. The same minutes and shown servers give the same line at any zoom, and the target changes no other figure or period.

## Other rules
These are the ones that neither SPEC.md nor README.md gives.

Input
- A histogram belongs to the UTC minute that its time falls in, and a leap second (23:59:60) is read as the midnight after it.
- Two times are the same if they agree to the millisecond. Two lines from one server in one minute both count unless one is a repeat, since a server that shuts down sends a short last report.

The map
- Columns begin at multiples of their length, so an hour's column begins on the hour.
- The rows are boundaries from the data, and aren't to scale. When they're spread over more boundaries than fit, those that serve the most minutes are kept.
- In sharing out, a part's dip is found in all of its requests together. It has 1% of them on each side, and a bucket with at most a tenth as many as the fullest on each side. Of dips that are equally deep, it's the one with the most buckets. With room for four boundaries or fewer, a dip that the rows miss is no reason to share out.
- A histogram with no requests gives the map no rows. It's still a report, so a minute with only those shows 0 requests, and isn't `/`.
- A tall block is colored for its requests per row. Even one request shows. The scale follows the busiest cell in the columns on screen.
- The heading counts the requests in the columns on screen, including any rows that are scrolled out of view.
- With fewer than 256 colors, or with NO_COLOR, the cells are shaded characters.

Frames
- Alt and a key count as Esc and then that key. Esc followed at once by `[` is taken for the start of a key such as an arrow.
- In a narrow window, a figure that's cut short ends in an ellipsis.
- A percentile is the least duration that at least that share of the requests don't exceed. Past the last shared boundary it has no upper limit, as in `>2.5s`.
- The details list the top four servers. A name that doesn't fit keeps its start, and the places where it differs from the other shown servers' names.
- If the table is too wide, or two of its names read the same, its ranges are rounded to fit 19 characters, or as few as 13 if it takes that, but never past whole seconds. The durations beside the count, on the axis and in the list are always exact.

The target
- It needs a digit on each side of any point, so `.5s` and `5.s` are refused. `0ms` is a target, and zeros past the nanosecond are allowed.
- Like a bound, it has to fit in 64 bits of nanoseconds, which is about 292 years.
- If `--target` is given twice, only the last is read.
- If both ends of a range have the same share as it's written, that's given once.
- The map is the one that a window a line shorter would have. So it may merge one more row, and the arrows may then reach other cells.

The list of servers
- It opens in order of Requests each time, with the first row selected.
- It's ordered by exact values, with `none` below zero. Ties, and the hidden servers at the end, go by name, byte by byte, so `web-10` is before `web-2`.
- The selection stays with its server, even as that's hidden and moves to the end. If a search leaves it out, the first row is selected.
- A search matches case, and each `/` starts with no text. Enter with no text lists every server, and Esc keeps the search that was there before.
- Lacks counts only bounds from the data.
- A name that doesn't fit is shortened as in the top four, but against all of the loaded names.

Hidden servers
- With no frame, the cell becomes the row that now holds the cursor's duration.
- The rows are fitted to the window again whenever the shown servers change, which undoes `[` and `]`. A key that leaves the same servers shown changes nothing, as with `u` when none is hidden.
- If the new rows' labels are wider and leave too little room for the columns, the map scrolls and keeps its zoom. `0` fits it again.
- The heading begins with how many servers are shown, so a narrow window cuts the rest first.

Two bands
- Each minute is judged alone, on all shown servers together, so the marks don't depend on the zoom. A column has `━` if any of its minutes does, and that comes before `?`. For `can't tell`, the minute needn't be in view.
- A minute has two bands if it has a valley, with at least 1% of its requests below and enough for a slow band above. The valley is in the merged traffic, even if the slow band is one server's. It has to be at most half as dense as a peak on each side, on a logarithmic scale of duration, and three standard deviations below it.
- A valley or a peak spans a factor of at least 1.3, so narrower buckets are joined to each other, from the fastest up. One that's left over is tried with each of its neighbors, and with neither. So a bound that's added close to another, between the first and the last, loses no band. But a valley among many narrow buckets may have to span a factor of 2.2, and a band needs about ten requests a minute, or more the narrower the valley's buckets are than its own.
- A bucket that's open at one end is taken to span a factor of ten, and so is one that begins at a bound of 0. So without README.md's empty stretch, it has to be twice as dense as the valley at that width, and needs about 15 to 80 requests even over an empty one.
- With that stretch, ten in such a bucket, counting any narrow one that's joined to it, are a peak, even with a few stragglers on their side of it. The other side needs a peak as usual, or else at least half of the minute's requests. It needs neither if the stretch ends in a narrow bucket at the last bound, and half of the requests are past that, so a few stragglers then pass for the fast band.
- A minute has three bands or more if a band lies between two valleys, has a peak that stands out from each, and has as many requests as a slow band needs.
- A period has at least three minutes with two bands or more, and runs on through a lapse of up to two. The same goes for a period of three bands or more. What's left of the period around that is a period on each side, however short, lapses and all.
- A period's slow band begins at the boundary, of those that all of its minutes share, that puts the fewest requests in the wrong band while keeping at least half of the slow ones. If none lies between the bands, `n` may also miss some slow requests.

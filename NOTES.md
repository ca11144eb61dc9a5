# Notes

## Open questions
- The spec names no file format. The program reads JSON Lines, with one histogram on each line. Its counts are for that minute alone, and not running totals as in a raw Prometheus scrape.
- The spec doesn't say what makes two bands. The thresholds are this program's own, and haven't been tried on the team's real traffic.
- The spec doesn't say which requests a patch's percentiles are of. The viewer shows both readings: the framed requests, and all of the requests in the framed minutes.

## Rules that must always hold
1. Zooming never loses or invents a request.
2. The true percentile is always inside the range that I'm shown.
3. Histograms are combined only at the boundaries that they share, so no count is ever split by a guess.
4. A frame's count is exactly the requests inside it, and its servers' counts add up to that.
5. Input that's damaged or loaded twice is refused, and never quietly skipped or counted again.
6. A period is marked when its traffic has two bands, and not when one band merely moves or spreads.

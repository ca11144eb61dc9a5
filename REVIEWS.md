# Reviews

## 2027-01-07, at 2d7f0da
I ran the built program in a terminal, at 80 by 24 unless it says otherwise. I found two bugs.

These found nothing wrong:
- About 45 odd or damaged files: cut short, joined, with a field twice, and with extreme times, bounds and counts. Also a file given twice, through a link and through a pipe, and odd spellings of `--target`.
- About 1,400 screens under random keys, with mixed bounds, idle servers and hidden ones. The counts, percentiles, servers and target's line all agreed with counting raw requests.
- One band, of many spreads, on six sets of bounds. None was marked.
- A day from 1,000 servers, 90 days from three, 48,000 short-lived servers, and 5,000 bounds. Each loaded in under 2 seconds, and redrew in about a quarter of a second or less.
- Resizing, down to 1 by 1 and back.

### Bug 1: two clear bands go unmarked once the servers have a bound at 200ms as well as 250ms
    for m in 0 1 2 3 4 5 6 7 8 9; do
      echo '{"time":"2027-01-06T09:0'$m':00Z","server":"web-1","bounds_ms":[50,100,200,250,500,1000,2500],"counts":[0,100,650,150,0,100,0,0]}'
    done > tmp/bands.jsonl
    tmp/main tmp/bands.jsonl

**The right answer** is one period, 09:00–09:10, in which `n` frames 1,000 requests over 500ms. Each minute has 900 requests up to 250ms, none from 250ms to 500ms, and 100 from 500ms to 1s. That meets rule 6 and every threshold under "Two bands" in NOTES.md, and the map shows the empty row. The same requests without the 200ms bound, as `[50,100,250,500,1000,2500]` and `[0,100,800,0,100,0,0]`, are marked just so.

**The program** says `two bands: none`, with no `━` and no `?`, and `n` does nothing. A team with a 200ms promise gets these bounds by following README.md's advice to give every server a bound at the target.

Two more inputs, each for the same ten minutes:
- Half of the requests on each side of an empty bucket: the bounds `[100,200,250,1000,2500]` and the counts `[0,0,1000,0,1000,0]`. It says `two bands: none`.
- A third band is lost too, and `n` then names a healthy server first. On `[10,25,50,100,200,250,500,1000,2500]`, web-1 has `[2000,0,0,0,650,150,0,0,0,0]`. web-2 has `[200,0,0,0,65,15,0,0,0,0]`, but `[200,0,0,0,65,15,0,100,0,0]` from 09:03 to 09:06. Those four minutes should be a period of their own, whose slow band is 400 requests, all web-2's. That's what happens without the 200ms bound. With it there's one period, 09:00–09:10, and `n` frames `>25ms`, with web-1 first at 87.0%.

### Bug 2: with computed bounds, the top servers can't be told apart at 80 by 24
    for n in 1 2 3 4; do
      echo '{"time":"2027-01-06T09:00:00Z","server":"api-server-'$n'","bounds_ms":[128,139.58498978115574,152.21851072034832,165.99546299532923],"counts":[0,0,'$n'00000,0,0]}'
    done > tmp/names.jsonl
    tmp/main tmp/names.jsonl

**The right answer** is four names that differ, such as `api…-4`. SPEC.md says that a frame shows the servers that contributed most, and NOTES.md that a name which doesn't fit keeps the places where it differs from the others. README.md accepts such bounds, and 80 by 24 is the size that the screens are made to fit.

**The program** shows the same name four times, for the first cell and after `a`. No count or share is whole either. It's right at 100 columns, and in the list that `s` opens.

           In frame                  All durations             Top 4 o…  Reque…  Sh…
    p50    139.584989ms–152.21851ms  139.584989ms–152.21851ms  api-…er…  400,0…  40…
    p90    139.584989ms–152.21851ms  139.584989ms–152.21851ms  api-…er…  300,0…  30…
    p99    139.584989ms–152.21851ms  139.584989ms–152.21851ms  api-…er…  200,0…  20…
    p99.9  139.584989ms–152.21851ms  139.584989ms–152.21851ms  api-…er…  100,0…  10…

### For the owner to decide
README.md or NOTES.md names each of these gaps, and each could mislead someone. The first three add a canary to two servers on `[10,25,50,100,250,500,1000,2500]`, from 09:00 to 09:09. web-1 has `[300,600,100,0,0,0,0,0,0]` and web-2 has `[15,35,10,0,0,0,40,0,0]`, so alone they have one period, and `n` frames 400 requests, all web-2's.
1. **`none` can mean "can't tell".** A canary on `[10,25]`, with one request a minute, turns the legend to `two bands: none`, with no `?`.
2. **One request can make `n` name the wrong server.** A canary on `[16,64,256]` reports one request, at 09:05 only. The period stays, but `n` frames all 11,001 requests as `any duration (widened)`, with web-1 first at 90.9%.
3. **One odd server empties the target's line.** That canary with one request every minute gives `Over 250ms: 0–11,010 of 11,010 requests (0%–100%)` for everything, though the other servers' 400 are certainly over. NOTES.md already asks about this.
4. **A second collector can still double a minute, with no warning.** A server's `[5,5]` at 09:00:00 counts again if it's stamped 09:00:31, or if it comes as `[5,6]` at 09:00:01.

These aren't written down, and I don't count them as bugs:

5. **After a zoom in, Right can shrink a frame from the right.** In the demo, Space, Right frames 00:00–00:40. Enter, Right then makes it 00:00–00:22.
6. **`n` and `p` skip a period whose minutes are already framed, whichever durations are.** If all of the data is one period, neither does anything after Home, `a`, End.
7. **An empty file among others is accepted in silence,** so an export that failed looks like servers that didn't report.

## 2027-01-07, at 24ffca5
This is a second review of the same code, so the two bugs above are still there. I looked where the first didn't, in a terminal of 80 by 24 unless it says otherwise. I found two more bugs.

These found nothing wrong:
- Names with escape sequences, control characters, wide letters and emoji, and fleets of 300 long names of hosts and pods.
- Every width from 79 down to 10, on the map and in the list. No figure was cut without an ellipsis. The help scrolls in a short window.
- The list with keys typed in one burst, with a search that finds nothing, and with the help opened over it.
- Six values of TERM, other terminals' codes for the arrows and End, pasted text, Ctrl-C while typing, Ctrl-Z with a resize, three signals, a terminal that closes, and no terminal.
- Lines with CRLF, a byte order mark, a time zone, or an unknown field that holds another `counts`.
- 50,000 servers in each minute in shuffled order, a year with a period every seven minutes, and a week with ten bands. Each loaded in under 3 seconds, and no key took a second.

### Bug 3: requests that time out past the last bound go unmarked, at twice the stated threshold or more
    for m in 0 1 2 3 4 5 6 7 8 9; do
      echo '{"time":"2027-01-06T09:0'$m':00Z","server":"web-1","bounds_ms":[10,25,50,100,250,500,1000,2500],"counts":[0,80,0,0,0,0,0,0,20]}'
    done > tmp/timeouts.jsonl
    tmp/main tmp/timeouts.jsonl

**The right answer** is one period, 09:00–09:10, in which `n` frames 200 requests. A fifth of the requests take over 2.5s and the rest take 25ms at most, with six empty buckets between. That's two bands by rule 6. README.md says that a slow band counts if it has 1% of a minute's requests, and NOTES.md that it needs about ten a minute. If the same 20 requests are quicker, as `[0,80,0,0,0,0,0,20,0]`, they're marked just so.

**The program** says `two bands: none`, with no `━` and no `?`, and `n` does nothing. So the mark goes away as an incident gets worse. On these bounds it takes 23 timeouts a minute to be marked, on bounds that double it takes 30, and on bounds at eight to each doubling it takes 60. On each of those, nine are enough in the bucket just below. It isn't Bug 1, since no bucket here is narrow.

Three more inputs, each for the same ten minutes, also give `two bands: none`:
- Every request to one server times out. On the same bounds, web-1 has `[1500,3000,500,0,0,0,0,0,0]` and web-2 has `[0,0,0,0,0,0,0,0,20]`. That's twice the "ten and half of one server's" that README.md asks for. With web-2's 20 in the bucket below, `n` frames them and names web-2.
- Half of all requests time out. On Bug 4's `fine` bounds, 50 take 20ms and 50 are past the last bound.
- A fast band below the first bound, such as cache hits, is lost too: the bounds `[1,2,4,8,16,32,64,128,256]` and the counts `[25,0,0,0,0,0,0,0,100,0]`.

### Bug 4: after a change to finer bounds, the hours before it are drawn as one smear
    python3 - > tmp/rows.jsonl <<'END'
    import json
    coarse, fine = [10,25,50,100,250,500,1000,2500], [round(2**(i/8), 3) for i in range(105)]
    for m in range(1440):
        bounds = coarse if m < 13 * 60 else fine
        counts = [0] * (len(bounds) + 1)
        for ms, n in (20, 900), (700, 100): counts[sum(b < ms for b in bounds)] = n
        print(json.dumps({"time": f"2027-01-06T{m//60:02}:{m%60:02}:00Z", "server": "web-1", "bounds_ms": bounds, "counts": counts}))
    END
    tmp/main tmp/rows.jsonl

**The right answer** is a map that shows two bands all day, since the traffic never changes. NOTES.md says that when rows are merged, those kept are "the boundaries that serve the most minutes". Each of the eight coarse bounds serves 780 minutes and each fine one 660, and there's room for twelve. Even if the two sets are meant to share the rows, the longer part of the day should have its share. Loaded alone, the first 780 lines show both bands.

**The program** keeps one of the eight coarse bounds, 1s, and eleven fine ones. So 00:00–13:00 is one even block from 0 to 1s, and it looks as if the traffic split at 13:00. It takes `]` twice to find the fast band, and the slow one is then off the screen. At 120 by 40, only two of the eight are kept. The counts and the `━` marks are right.

    >3.756049s│
    ≤3.756049s│
    ≤1.878024s│                          ▓▓▓▓▓▓▓▓▓▓▓▓▓▓▓▓▓▓▓▓▓▓
           ≤1s│▓▓▓▓▓▓▓▓▓▓▓▓▓▓▓▓▓▓▓▓▓▓▓▓▓▓▓▓▓▓▓▓▓▓▓▓▓▓▓▓▓▓▓▓▓▓▓▓
    ≤430.539ms│▓▓▓▓▓▓▓▓▓▓▓▓▓▓▓▓▓▓▓▓▓▓▓▓▓▓
    ≤215.269ms│▓▓▓▓▓▓▓▓▓▓▓▓▓▓▓▓▓▓▓▓▓▓▓▓▓▓
    ≤107.635ms│▓▓▓▓▓▓▓▓▓▓▓▓▓▓▓▓▓▓▓▓▓▓▓▓▓▓
     ≤49.351ms│+▓▓▓▓▓▓▓▓▓▓▓▓▓▓▓▓▓▓▓▓▓▓▓▓▓
     ≤24.675ms│▓▓▓▓▓▓▓▓▓▓▓▓▓▓▓▓▓▓▓▓▓▓▓▓▓▓██████████████████████
     ≤10.375ms│▓▓▓▓▓▓▓▓▓▓▓▓▓▓▓▓▓▓▓▓▓▓▓▓▓▓
      ≤5.187ms│▓▓▓▓▓▓▓▓▓▓▓▓▓▓▓▓▓▓▓▓▓▓▓▓▓▓
      ≤2.378ms│▓▓▓▓▓▓▓▓▓▓▓▓▓▓▓▓▓▓▓▓▓▓▓▓▓▓
          ≤1ms│▓▓▓▓▓▓▓▓▓▓▓▓▓▓▓▓▓▓▓▓▓▓▓▓▓▓
               └Jan 6      └06:00      └12:00      └18:00

### For the owner to decide
README.md or NOTES.md names each of these gaps, and each could mislead someone.

8. **A server that's always slow takes the blame for another's incident,** since a period's slow band is its highest. From 09:00 to 09:29, web-1 and web-2 each answer 1,000 requests a minute within 50ms, and batch-1 answers ten in 5s–10s. From 09:10 to 09:19, half of web-2's take 250ms–500ms. Those minutes get a period of their own, but `n` frames just batch-1's 100 requests, as `Top 1 of 1`. web-2's 5,000 slow requests are outside the frame.
9. **Running totals are accepted, and give wrong figures with no warning.** A raw Prometheus scrape of 1,000 requests, all within 50ms, is `[300,900,1000,1000,1000,1000,1000,1000,1000]` on Bug 3's bounds. It shows as 8,200 requests, with p90 `>2.5s` and 48.8% over 250ms. NOTES.md rules running totals out, and README.md says what a count is, but doesn't warn of this.
10. **Finer bounds need more than "about ten" slow requests, even within the bounds.** I drew an hour with 200 requests a minute near 20ms and 15 near 800ms (log-normal, σ = 0.3). All 60 minutes were marked on four coarse sets of bounds, and only 3 on bounds at eight to each doubling.

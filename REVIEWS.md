# Reviews

## 2027-01-07, at 2d7f0da
I ran the built program in a terminal, at 80 by 24 unless it says otherwise. I found two bugs.

These found nothing wrong:
- About 45 odd or damaged files: cut short, joined, with a field twice, and with extreme times, bounds and counts. Also a file given twice, through a link and through a pipe, and odd spellings of `--target`.
- About 1,400 screens under random keys, with mixed bounds, idle servers and hidden ones. The counts, percentiles, servers and target's line all agreed with counting raw requests.
- One band, of many spreads, on six sets of bounds. None was marked.
- A day from 1,000 servers, 90 days from three, 48,000 short-lived servers, and 5,000 bounds. Each loaded in under 2 seconds, and redrew in about a quarter of a second or less.
- Resizing, down to 1 by 1 and back.

### Bug 1: two clear bands go unmarked once the servers have a bound at 200ms as well as 250ms
    for m in 0 1 2 3 4 5 6 7 8 9; do
      echo '{"time":"2027-01-06T09:0'$m':00Z","server":"web-1","bounds_ms":[50,100,200,250,500,1000,2500],"counts":[0,100,650,150,0,100,0,0]}'
    done > tmp/bands.jsonl
    tmp/main tmp/bands.jsonl

**The right answer** is one period, 09:00–09:10, in which `n` frames 1,000 requests over 500ms. Each minute has 900 requests up to 250ms, none from 250ms to 500ms, and 100 from 500ms to 1s. That meets rule 6 and every threshold under "Two bands" in NOTES.md, and the map shows the empty row. The same requests without the 200ms bound, as `[50,100,250,500,1000,2500]` and `[0,100,800,0,100,0,0]`, are marked just so.

**The program** says `two bands: none`, with no `━` and no `?`, and `n` does nothing. A team with a 200ms promise gets these bounds by following README.md's advice to give every server a bound at the target.

Two more inputs, each for the same ten minutes:
- Half of the requests on each side of an empty bucket: the bounds `[100,200,250,1000,2500]` and the counts `[0,0,1000,0,1000,0]`. It says `two bands: none`.
- A third band is lost too, and `n` then names a healthy server first. On `[10,25,50,100,200,250,500,1000,2500]`, web-1 has `[2000,0,0,0,650,150,0,0,0,0]`. web-2 has `[200,0,0,0,65,15,0,0,0,0]`, but `[200,0,0,0,65,15,0,100,0,0]` from 09:03 to 09:06. Those four minutes should be a period of their own, whose slow band is 400 requests, all web-2's. That's what happens without the 200ms bound. With it there's one period, 09:00–09:10, and `n` frames `>25ms`, with web-1 first at 87.0%.

### Bug 2: with computed bounds, the top servers can't be told apart at 80 by 24
    for n in 1 2 3 4; do
      echo '{"time":"2027-01-06T09:00:00Z","server":"api-server-'$n'","bounds_ms":[128,139.58498978115574,152.21851072034832,165.99546299532923],"counts":[0,0,'$n'00000,0,0]}'
    done > tmp/names.jsonl
    tmp/main tmp/names.jsonl

**The right answer** is four names that differ, such as `api…-4`. SPEC.md says that a frame shows the servers that contributed most, and NOTES.md that a name which doesn't fit keeps the places where it differs from the others. README.md accepts such bounds, and 80 by 24 is the size that the screens are made to fit.

**The program** shows the same name four times, for the first cell and after `a`. No count or share is whole either. It's right at 100 columns, and in the list that `s` opens.

           In frame                  All durations             Top 4 o…  Reque…  Sh…
    p50    139.584989ms–152.21851ms  139.584989ms–152.21851ms  api-…er…  400,0…  40…
    p90    139.584989ms–152.21851ms  139.584989ms–152.21851ms  api-…er…  300,0…  30…
    p99    139.584989ms–152.21851ms  139.584989ms–152.21851ms  api-…er…  200,0…  20…
    p99.9  139.584989ms–152.21851ms  139.584989ms–152.21851ms  api-…er…  100,0…  10…

### For the owner to decide
README.md or NOTES.md names each of these gaps, and each could mislead someone. The first three add a canary to two servers on `[10,25,50,100,250,500,1000,2500]`, from 09:00 to 09:09. web-1 has `[300,600,100,0,0,0,0,0,0]` and web-2 has `[15,35,10,0,0,0,40,0,0]`, so alone they have one period, and `n` frames 400 requests, all web-2's.
1. **`none` can mean "can't tell".** A canary on `[10,25]`, with one request a minute, turns the legend to `two bands: none`, with no `?`.
2. **One request can make `n` name the wrong server.** A canary on `[16,64,256]` reports one request, at 09:05 only. The period stays, but `n` frames all 11,001 requests as `any duration (widened)`, with web-1 first at 90.9%.
3. **One odd server empties the target's line.** That canary with one request every minute gives `Over 250ms: 0–11,010 of 11,010 requests (0%–100%)` for everything, though the other servers' 400 are certainly over. NOTES.md already asks about this.
4. **A second collector can still double a minute, with no warning.** A server's `[5,5]` at 09:00:00 counts again if it's stamped 09:00:31, or if it comes as `[5,6]` at 09:00:01.

These aren't written down, and I don't count them as bugs:

5. **After a zoom in, Right can shrink a frame from the right.** In the demo, Space, Right frames 00:00–00:40. Enter, Right then makes it 00:00–00:22.
6. **`n` and `p` skip a period whose minutes are already framed, whichever durations are.** If all of the data is one period, neither does anything after Home, `a`, End.
7. **An empty file among others is accepted in silence,** so an export that failed looks like servers that didn't report.

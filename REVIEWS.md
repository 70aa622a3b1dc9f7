# Reviews

## 2027-01-08, after `--catalogue` (a7bff1c)

**No bug was found.** The cases below follow the rules as they're written, but could hurt a user.

### For the owner to decide, worst first
1. **`--learn` can stop well short with a large delay, and doesn't say so.** With the example's
   layers and stations, learn from `test/large_delays.csv`. After the default 20 rounds, `d1` is
   pinned down at 15.12 to 16.76 km, with no warning. With `--rounds 100`, it's pinned down at 11.96
   to 13.95 km. For five of the six sound events, the two ranges don't overlap.
   I also made 150 events with exact times at the example's first five stations, with IMOG 1 s late
   for P and 1.73 s for S. After 20 rounds, 100 depths were pinned down with the true one outside
   the range, 97 of them with no warning. After 100 rounds, none was. Both runs said `learned 10 of
   10 corrections`. Should it warn if the corrections are still moving, or go on until they settle?
2. **A row doesn't say when its epicentre is in doubt.** With five stations in a line, 47 of 100
   events were put on the wrong side of it, over 30 km out, and 37 of those rows have `yes` and no
   warnings. Only the report shows it, as in `37.13 km south to 1.28 km north`. A source beyond
   `--reach` also gets a row, at the edge of the search, whose `no` looks like that of a wide range
   of depths. Should a row have the ranges north and east, or the reason for a `no`?
3. **An event whose name is used again is lost, with exit 0.** Follow `opak-1`'s ten readings with
   the same ten a month later, as when two months' files are joined. There's one row, and nothing on
   standard error. The later lines are only listed as rejected. Should a repeat whose time is far
   from the first get a warning?
4. **One event with tiny errors can outweigh the rest in learning.** Among 150 events with `error_s`
   0.05, one had 0.001 and scattered by 0.1 s. The three-medians rule goes by seconds, and not by
   errors. The median miss in depth after learning was 0.83 km, against 0.25 km without that slip.
   README.md's own limit is real too: with 80 of the 150 mixed up, learning took the median miss
   from 2.7 to 6.0 km.
5. **A wild reading can leave a wrong depth pinned down, even among six or more.** With one wild
   reading in each of 4,000 events, these many were pinned down with the true depth over 3 km outside
   the range: 11 with P and S at five stations, 19 with P alone at six, and 26 with errors that vary
   from 0.02 to 2 s. It was 33 with one station's clock wrong. In one of the 11, a sound S was
   rejected for the wild P beside it, which gave 11.63 to 14.37 km and no warning, for a true 27.8 km.

### What else was tried
- **Known answers,** from a separate solver: 38,000 events with exact times and 95,000 with noise.
  They covered a volcano, sea-floor stations, sediment, stations in a line, the date line, deep
  sources and ones beyond the search. With exact times, no wrong depth was pinned down. With noise,
  two depth ranges left out a source that fits almost as well, which is within rule 5's rare misses.
- **Odd models:** 6,400 runs with random layers, errors, options and times up to a year out. None
  panicked or took over 3 s.
- **Text:** quoted, blank and non-UTF-8 names, a BOM, CR LF, leap seconds, offsets, bad cells in each
  table, odd station codes through `--learn`, files cut short or given twice, and its own output.
- **Files:** three `--learn` runs at once, a broken link, an input's name, pipes, and a full or closed
  standard output or error. `--learn` and `--corrections` gave the same rows in all 28 comparisons.
- **Size:** 10,000 readings in one event took 2 s, 1,000 layers 13 s, and 50,000 events 5.5 s. One
  event with 4,000 readings, 437 of them wild by anything from a second to a year, took 94 s. That
  seems unlikely in practice: with 2,000 readings and 97 ordinary slips, it took 2 s.

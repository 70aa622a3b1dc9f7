# Reviews

## 2027-01-08, a second review (99eba44)

### One bug: with errors of a few milliseconds, a wrong depth is often pinned down
Use the example's layers and stations, `--error 0.002`, and these readings:

    event,station,phase,time
    q,WATE,P,2027-01-07T00:00:06.480Z
    q,WATE,S,2027-01-07T00:00:11.240Z
    q,PRAM,P,2027-01-07T00:00:06.439Z
    q,PRAM,S,2027-01-07T00:00:11.169Z
    q,BARO,P,2027-01-07T00:00:03.998Z
    q,BARO,S,2027-01-07T00:00:06.934Z

- **The right answer** is a range from about 0.3 to 12.8 km, and `DEPTH NOT PINNED DOWN`. These are
  the times from a source 12.7 km beneath -8.045, 110.404, and `test/reference.py` agrees with each
  to under half a millisecond. So that source fits almost as well as any can (rules 5 and 6).
- **The program** gives 0.33 to 0.40 km and `The depth is pinned down.` It has one warning, that no
  station is close. With `--error 0.005`, it gives 0.28 to 12.83 km, not pinned down.
- **With no warning at all:** make the seconds 03.361, 05.825, 06.062, 10.513, 06.739 and 11.688,
  from 1.7 km beneath -7.945, 110.275. The range should take in 1.7 km, but it's 9.31 to 9.48 km,
  pinned down. With `--max-depth 5`, the program itself finds 1.70 km, with an RMS residual of 0.000.

The owner accepts a rare miss, which NOTES.md puts at one event in 5,000. This is up to one in nine.
Of 2,000 events with P and S at three stations, and times right to the millisecond, these many were
pinned down with the true depth over 1 km outside the range:

| `error_s` | 0.01 | 0.005 | 0.003 | 0.002 | 0.001 |
|-|-|-|-|-|-|
| WATE, PRAM and BARO, with sources 1 to 30 km deep | 0 | 0 | 6 | 47 | 131 |
| A volcano, where none of the misses had a warning | 0 | 4 | 145 | 220 | 231 |

With noise of 0.002 s added, the 47 was 50. The volcano has one layer, `-2.9,3.0,1.7`, and stations
`TOP,-7.541,110.446,2900`, `MID,-7.560,110.430,1500` and `LOW,-7.570,110.470,1100`. Its sources were
-1 to 2 km deep. For one at 1 km beneath -7.56, 110.45, the P and S times are 1.484 and 2.619 s,
1.112 and 1.962 s, and 1.080 and 1.907 s. With errors of 0.003, that's pinned down at -2.85 to
-2.80 km.

It's rarer with more stations. Where a third of the readings had errors of 0.001 and the rest 0.1,
it was 6 of 4,000 events with exact P and S at five or eight stations.

### For the owner to decide, worst first
1. **One misplaced station can get a sound one rejected, with no warning.** README.md names this gap:
   only one exchange is tried at a time. I listed WONO at -7.866 for -7.966, and made 2,000 events
   with P and S at the example's first four stations, with errors of 0.05 s. Of those, 52 were pinned
   down with no warning and the true depth over 3 km outside the range, against none without the
   slip. In 43, both readings of a sound station were rejected. With five stations it was 9, against
   3. Should a whole station count as a rival of another?
2. **A misspelt `error_s` column is silently ignored,** as any other column is, so every reading gets
   the default. Give `opak-1` errors of 0.5 and 1 s, and its depth is 0.00 to 21.47 km, not pinned
   down. Head the column `Error_s`, and it's pinned down at 10.93 to 13.44 km. A report doesn't show
   which errors were used. Should it, or should a near miss of that name get a warning?

### What else was tried
- **Known answers,** from a separate solver, for over 350,000 events: two to 14 stations, networks 2
  to 240 km wide, boreholes, slow layers, mixed errors up to 100 s, and `--reach` and `--max-depth` up
  to 6371. With exact times and errors of 0.01 s or more, misses were within rule 5's rare ones.
- **Slips:** years from 0000 to 9999 in one reading, local time at one or two stations, swapped
  phases or station codes, a latitude without its sign, and one station under two codes. Nothing
  panicked or was slow. With four or five stations, two swapped codes often gave a wrong depth, as
  in case 1.
- **Text and places:** 16 forms of time, doubled columns, short and long rows and decimal commas in
  the tables, escape codes in a station's name, odd paths for `--learn`, both poles and longitude 360.
- **Order:** shuffling the lines changed no verdict, and no learned correction. Learning for 7 rounds
  and then 13 more wrote the same file as 20. One core printed the same bytes as four.

## 2027-01-08, after `--catalogue` (a7bff1c)

**No bug was found.** The cases below follow the rules as they're written, but could hurt a user.

### For the owner to decide, worst first
1. **`--learn` can stop well short with a large delay, and doesn't say so.** With the example's
   layers and stations, learn from `test/large_delays.csv`. After the default 20 rounds, `d1` is
   pinned down at 15.12 to 16.76 km, with no warning. With `--rounds 100`, it's pinned down at 11.96
   to 13.95 km. For five of the six sound events, the two ranges don't overlap.
   I also made 150 events with exact times at the example's first five stations, with IMOG 1 s late
   for P and 1.73 s for S. After 20 rounds, 100 depths were pinned down with the true one outside
   the range, 97 of them with no warning. After 100 rounds, none was. Both runs said `learned 10 of
   10 corrections`. Should it warn if the corrections are still moving, or go on until they settle?
2. **A row doesn't say when its epicentre is in doubt.** With five stations in a line, 47 of 100
   events were put on the wrong side of it, over 30 km out, and 37 of those rows have `yes` and no
   warnings. Only the report shows it, as in `37.13 km south to 1.28 km north`. A source beyond
   `--reach` also gets a row, at the edge of the search, whose `no` looks like that of a wide range
   of depths. Should a row have the ranges north and east, or the reason for a `no`?
3. **An event whose name is used again is lost, with exit 0.** Follow `opak-1`'s ten readings with
   the same ten a month later, as when two months' files are joined. There's one row, and nothing on
   standard error. The later lines are only listed as rejected. Should a repeat whose time is far
   from the first get a warning?
4. **One event with tiny errors can outweigh the rest in learning.** Among 150 events with `error_s`
   0.05, one had 0.001 and scattered by 0.1 s. The three-medians rule goes by seconds, and not by
   errors. The median miss in depth after learning was 0.83 km, against 0.25 km without that slip.
   README.md's own limit is real too: with 80 of the 150 mixed up, learning took the median miss
   from 2.7 to 6.0 km.
5. **A wild reading can leave a wrong depth pinned down, even among six or more.** With one wild
   reading in each of 4,000 events, these many were pinned down with the true depth over 3 km outside
   the range: 11 with P and S at five stations, 19 with P alone at six, and 26 with errors that vary
   from 0.02 to 2 s. It was 33 with one station's clock wrong. In one of the 11, a sound S was
   rejected for the wild P beside it, which gave 11.63 to 14.37 km and no warning, for a true 27.8 km.

### What else was tried
- **Known answers,** from a separate solver: 38,000 events with exact times and 95,000 with noise.
  They covered a volcano, sea-floor stations, sediment, stations in a line, the date line, deep
  sources and ones beyond the search. With exact times, no wrong depth was pinned down. With noise,
  two depth ranges left out a source that fits almost as well, which is within rule 5's rare misses.
- **Odd models:** 6,400 runs with random layers, errors, options and times up to a year out. None
  panicked or took over 3 s.
- **Text:** quoted, blank and non-UTF-8 names, a BOM, CR LF, leap seconds, offsets, bad cells in each
  table, odd station codes through `--learn`, files cut short or given twice, and its own output.
- **Files:** three `--learn` runs at once, a broken link, an input's name, pipes, and a full or closed
  standard output or error. `--learn` and `--corrections` gave the same rows in all 28 comparisons.
- **Size:** 10,000 readings in one event took 2 s, 1,000 layers 13 s, and 50,000 events 5.5 s. One
  event with 4,000 readings, 437 of them wild by anything from a second to a year, took 94 s. That
  seems unlikely in practice: with 2,000 readings and 97 ordinary slips, it took 2 s.

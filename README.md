# locate

Locates small earthquakes from the times at which they reached each station, and says when the
stations can't pin down the depth. It tries a narrowing grid of sources, and shoots rays from them
through layered rock, one in each SIMD lane.

    stet build -o tmp/locate
    tmp/locate --layers example/layers.csv --stations example/stations.csv example/readings.csv

The example's data is made up. [Its report](example/report.txt) goes on to an event whose depth
isn't pinned down, and one that can't be located.

    Event opak-1
               best fit                  fits almost as well
    latitude   -7.9606                   0.44 km south to 0.44 km north
    longitude  110.4591                  0.39 km west to 0.39 km east
    depth      12.23 km                  11.27 to 13.17 km
    origin     2027-01-07T22:13:19.984Z  0.11 s earlier to 0.10 s later
    The depth is pinned down.
    Used 8 of 10 readings, with an RMS residual of 0.039 s. The nearest station is 8.3 km away.

    line  station  phase    km  path    travel s  residual s  status
       2  IMOG     P       8.3  direct     2.707      -0.011  used
       3  IMOG     S       8.3  direct     4.694       0.012  used
       4  WONO     P      15.8  direct     3.644      -0.038  used
       5  WONO     S      15.8  direct     6.319      -0.023  used
       6  BARO     P      20.7  direct     4.325       0.041  used
       7  BARO     S      20.7  direct     7.500       9.865  rejected: disagrees with the rest
       8  PRAM     P      23.3  direct     4.754       0.002  used
       9  PRAM     S      23.3  direct     8.245       0.091  used
      10  WATE     P      35.1  direct     6.610      -0.014  used
      11  WTAE     S                                          rejected: unknown station

## Input

Each file is CSV, with its column names on the first line. Other columns are ignored.

| File | Columns |
|-|-|
| `--layers` | `top_km` below sea level, `vp_km_s` and `vs_km_s`, from the top down. No source is tried above the first top, so make that negative on a volcano |
| `--stations` | `station`, `latitude`, `longitude` and `elevation_m` |
| The readings, or `-` for standard input | `event`, `station`, `phase` (`P` or `S`), `time` (with `Z` or an offset such as `+07:00`), and optionally `error_s`, the time's standard error |

| Option | Default | Meaning |
|-|-|-|
| `--error` | 0.1 s | The standard error of a reading that gives none |
| `--depth-span` | 10 km | The widest range of depths that counts as pinned down |
| `--reach` | 300 km | How far to search each way from the first station reached |
| `--max-depth` | 700 km | How deep to search |

It exits with 0 if every event was located, 1 if one wasn't or there were no readings, 2 for a bad
file or option, and 3 if output was lost.

## Reading the report

The best fit has the least chi-square. A source fits *almost as well* if its chi-square is within 4
of that, which makes each range about a 95% interval. If the readings scatter by more than their
errors, the 4 is scaled up to match. The ranges take the table of speeds to be exact, and the layers
to be flat, which suits stations within a few hundred km.

A path is `direct`, or a `head` wave along the boundary at the depth shown. A positive residual
means that the reading was later than predicted.

## What's proved, and what's tested

Proved:
- Each line of readings that isn't blank makes one reading, and each of an event's readings gets
  exactly one entry in its results, as used or rejected. Cutting the input into lines, filing each
  under the right event, and printing every event's entries are only tested.
- An event with fewer than four usable readings gets no location, and an unusable reading is never
  listed as used. Deciding which are usable, and which are outliers, is only tested.
- The check on a depth passes just when its range is narrow enough, the ranges clear the floor and
  sides of the search, and the best source isn't a gross misfit. Finding the ranges is only tested.

Only tested:
- Each predicted arrival is the earliest of the direct ray and the head waves. It matches a plain
  solver to ten millionths of its travel time, and no path through a mesh of the rock beats it.
- The search finds the best fit and the range, though not exactly. In 4,000 trial events with few
  stations, an edge fell short by over 2% of the range's width in 61, and by 10% in none.
- Skipping trial sources, as described below, changes no result. On random events, every number is
  that of the plain version in `src/plain/`, to the last bit. The allowance for rounding comes from
  measurement, and isn't a worst case: 100 million scores used at most three quarters of it. A score
  beyond it could end a search at another point that fits about as well.
- On made-up catalogues, the built program agrees with a separate solver in Python, and rejects the
  wild readings. The depth range held the true depth in 972 of 1,000 events.

## Speed

Most trial sources are never scored in full. Cheap bounds on their misfit show that they can't be
the search's next choice, and rays are shot only from those that are left in doubt. The narrowing
grid's bounds come from rays to a few distances (`src/estimates.stet`), and the final descent's from
Taylor series around a nearby source (`src/anchor.stet`).

On four cores with AVX-512:

| Load | Time | To run it |
|-|-|-|
| A year's catalogue: 5,000 events and 125,000 readings, in 8 layers | 5.5 s, in 22 MB | `slow/year.py FOLDER` writes the files |
| 1,000 events of 20 readings | 0.7 s | `slow/full_size.py tmp/locate` |
| One event with 500 readings and 100 layers | 1.7 s | The same |

With AVX2 alone, the year takes twice as long. The bounds help little where a source is above the
lowest station, or where picks that are hours apart can't be rejected, so such events are slower.

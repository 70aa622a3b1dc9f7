# locate

Locates small earthquakes from the times at which they reached each station, and says when the
stations can't pin down the depth. It tries a narrowing grid of sources, and shoots rays from them
through layered rock, one in each SIMD lane.

    stet build -o tmp/locate
    tmp/locate --layers example/layers.csv --stations example/stations.csv example/readings.csv

The example's data is made up. [Its report](example/report.txt) goes on to an event whose depth
isn't pinned down, and one that can't be located.

    Event opak-1
               best fit                  fits almost as well
    latitude   -7.9606                   0.44 km south to 0.44 km north
    longitude  110.4591                  0.39 km west to 0.39 km east
    depth      12.23 km                  11.27 to 13.17 km
    origin     2027-01-07T22:13:19.984Z  0.11 s earlier to 0.10 s later
    The depth is pinned down.
    Used 8 of 10 readings, with an RMS residual of 0.039 s. The nearest station is 8.3 km away.

    line  station  phase    km  path    travel s  residual s  status
       2  IMOG     P       8.3  direct     2.707      -0.011  used
       3  IMOG     S       8.3  direct     4.694       0.012  used
       4  WONO     P      15.8  direct     3.644      -0.038  used
       5  WONO     S      15.8  direct     6.319      -0.023  used
       6  BARO     P      20.7  direct     4.325       0.041  used
       7  BARO     S      20.7  direct     7.500       9.865  rejected: disagrees with the rest
       8  PRAM     P      23.3  direct     4.754       0.002  used
       9  PRAM     S      23.3  direct     8.245       0.091  used
      10  WATE     P      35.1  direct     6.610      -0.014  used
      11  WTAE     S                                          rejected: unknown station

## Input

Each file is CSV, with its column names on the first line. Other columns are ignored. But if the
readings have no `error_s`, a column whose name begins with `err`, in any case, stops the run.
Errors under any other name, such as `sigma` or `eror_s`, still pass unnoticed, and `--error` is
used.

| File | Columns |
|-|-|
| `--layers` | `top_km` below sea level, `vp_km_s` and `vs_km_s`, from the top down. No source is tried above the first top, so make that negative, up to the highest station, or a shallow source may not be pinned down |
| `--stations` | `station`, `latitude`, `longitude` and `elevation_m` |
| `--corrections`, which is optional | `station`, `phase` and `correction_s`. See [Station corrections](#station-corrections) |
| The readings, or `-` for standard input | `event`, `station`, `phase` (`P` or `S`), `time` (with `Z` or an offset such as `+07:00`), and optionally `error_s`, the time's standard error |

| Option | Default | Meaning |
|-|-|-|
| `--error` | 0.1 s | The standard error of a reading that gives none |
| `--depth-span` | 10 km | The widest range of depths that counts as pinned down |
| `--reach` | 300 km | How far to search each way from the first station reached |
| `--max-depth` | 700 km | How deep to search |
| `--catalogue` | | Print [a row of CSV](#a-catalogue-for-a-map) for each located event, in place of the reports |
| `--learn` | | A new file, for corrections that are worked out from the readings |
| `--rounds` | until it settles | Exactly how many rounds `--learn` takes, from 1 to 100 |

It exits with 0 if every event was located, 1 if one wasn't or there were no readings, 2 for a bad
file or option, 3 if output was lost or `--learn` couldn't write its file, and 141 if the output's
reader went away, as after `| head`.

Only an event's first reading of a phase at a station counts, and the rest are rejected as repeats.
If one is over 60 s from the line that it repeats, two earthquakes may share a name. The first such
line of each event is named on standard error, and the exit code is the same:

    locate: Event opak-1 may be two earthquakes: line 12 repeats line 2, over 60 s apart.

Two that share a name but no station and phase have no repeats, so they get no such remark.

## Reading the report

The best fit has the least chi-square. A source fits *almost as well* if its chi-square is within 4
of that, which makes each range about a 95% interval. If the readings scatter by more than their
errors, the 4 is scaled up to match. The ranges take the table of speeds to be exact, and the layers
to be flat, which suits stations within a few hundred km.

A path is `direct`, or a `head` wave along the boundary at the depth shown. A positive residual
means that the reading was later than predicted.

### Wild readings

A reading that the others outvote is rejected, as `disagrees with the rest`. Among a few readings the
blame can go astray, so an event with at most 12 usable ones then gets a second look:
- A rejected reading is taken back if using it too raises the chi-square by no more than 4.
- Failing that, it changes places with a used one, at any station, if that lowers the chi-square by
  more than 4.

Where several qualify, the least chi-square goes first, and the rest are judged again.

After that, a used reading is a *rival* of a rejected one if changing their places would fit almost
as well. The readings can't say which is wrong, so a rival stays used and changes no number. But each
pair gets a warning, and a depth that would have been pinned down isn't:

    DEPTH NOT PINNED DOWN: it isn't clear which reading is wild.
    Warning: line 5 could be the wild reading, in place of line 2.

This has limits, and each can leave a wrong depth pinned down with no warning:
- Only one exchange is tried at a time, so two wild readings can still get two sound ones blamed.
- So a misplaced station can get a sound one rejected, most often where there are only four.
- A wild reading can fit better than a sound one, which is then rejected in its place.
- Events with more than 12 usable readings aren't checked.
- Among four or five readings none is rejected as wild, so a wild one can pass unseen.

## A catalogue for a map

`--catalogue` prints CSV in place of the reports, with a row for each located event, in the same
order. It works with every other option, and the exit codes are the same.

    tables="--layers example/layers.csv --stations example/stations.csv"
    tmp/locate $tables --catalogue example/readings.csv > tmp/map.csv

That writes:

    event,origin,latitude,longitude,depth_km,depth_from_km,depth_to_km,pinned,warnings,rms_s,used_lines,rejected_lines,south_km,north_km,west_km,east_km
    opak-1,2027-01-07T22:13:19.984Z,-7.9606,110.4591,12.23,11.27,13.17,yes,0,0.039,2 3 4 5 6 8 9 10,7 11,0.44,0.44,0.39,0.39
    opak-2,2027-01-07T22:46:40.091Z,-7.8968,110.4178,9.97,0.00,83.50,no,1,0.004,12 13 14 15,,3.07,3.06,0.89,0.89

The name, time and numbers are as the report prints them. `depth_from_km` and `depth_to_km` are the
ends of the range of depths, `pinned` says whether the depth is pinned down, and `warnings` counts
the report's warnings. `used_lines` and `rejected_lines` are the line numbers of all the event's
readings, faulty ones included. The last four columns say how far each way the epicentre could be. Look at them even where the depth is
pinned down: stations in a line can't tell which side of it a source is on.

An event that isn't located has no row. So that no reading goes unlisted, it gets a line on standard
error, and its report says why each was rejected:

    locate: Event opak-3: NOT LOCATED. Rejected lines: 16 17 18

## Station corrections

The rock under a station makes it steadily late or early. `--corrections FILE` takes that off its
times. A positive correction means that the station reads late. Each is from -60 to 60 s, rounded to
a millisecond, and one that isn't listed is 0. An unknown station, a phase other than `P` or `S`, a
bad number, or a repeated station and phase stops the run, naming the line.

`--learn FILE` works the corrections out from the readings, writes them, and prints the reports with
them. It never replaces a file. These two runs print [the same reports](example/swarm_report.txt):

    tables="--layers example/layers.csv --stations example/stations.csv"
    tmp/locate $tables --learn tmp/learned.csv example/swarm.csv
    tmp/locate $tables --corrections tmp/learned.csv example/swarm.csv

The first also says `locate: learned 10 of 18 corrections`, as four stations have no readings. Its
file has both phases of every station, with how many readings taught each in the last round:

    station,phase,correction_s,readings
    IMOG,P,-0.108,7
    IMOG,S,-0.141,7
    WONO,P,0.089,7
    ...

Every rule goes by the corrected times, and each table of readings gains a column. The travel time
is still the ray's own, and the residual is what's left after the correction:

    line  station  phase    km  path    travel s  correction s  residual s  status
       2  IMOG     P       7.8  direct     2.449        -0.108      -0.002  used

Learning starts from `--corrections`, or from 0. Each round locates every event, and then changes
all the corrections at once:
- An event teaches if it uses at least six readings and has no rival, unless its range reaches the
  edge of the search. Only its used readings teach.
- But of those, an event that no source fits doesn't teach if its printed RMS residual is over three
  times the median of them all. Large delays raise the median too, so they're still learned.
- Where at least five readings of a station's phase teach, the mean of their printed residuals,
  weighted by one over the error squared, is added to its correction. The others stay.

It goes on until a round changes no correction by more than 0.001 s, for at most 100 rounds, and
keeps that round's changes. `--rounds N` takes exactly N. If the last round changed one by more, it
says so after the count, with the same exit code. To go on, learn again with `--corrections`.

    locate: the corrections haven't settled: the last round moved one by 0.004 s

This has limits:
- The ranges take the corrections as exact.
- Corrections that have settled may still be creeping by a millisecond a round.
- A delay that always gets its readings rejected is never learned, and has to be given by hand.
- If the events are all in one place, a delay can't be told from a shift of them all.
- One event with tiny errors can outweigh all the rest, since residuals are weighted by their
  errors.
- A mixed-up event still teaches if it's within three times the median, as it is when half of the
  events are as bad, or if its verdict isn't that no source fits, as with large errors.

## What's proved, and what's tested

The numbers are those of the rules in NOTES.md. A proof covers the runs that finish, and doesn't rule
out a panic. `stet prove --list-claims` prints the claims.

No proof says that a location is near the true one. And two jobs are only tested, for every rule:
passing the command's options on to the proved code, and laying out the proved figures as text.

### The earliest path (rule 1)
- **Proved:** The paths considered include a head wave along every edge of a layer that's faster
  than all the rock on the way to it. Of the times worked out for those paths and the direct ray,
  the earliest is taken, in every SIMD lane. Whether those times are right is rule 2.
- **Where that stops:** Two shortcuts are taken on trust. The direct ray isn't shot if even a grazing
  one would be later than a head wave. And a head wave isn't timed short of the least critical
  distance for its band of depths. Speeds within a billionth of each other may count as equal.
- **Only tested:** Those shortcuts, that the search's cache gives each depth its own band's paths,
  passing a lane's time on to the search and the report, the path that the report names, and that no
  path through a mesh of the rock is quicker.

### The plain solver (rule 2)
- **Only tested:** An arrival matches `src/plain_rays.stet` to ten millionths of its travel time.
  That's a `tested claim`, which is tried on generated tables and on the tests' own calls. The built
  program's times also agree with a separate solver in Python.
- **Proved:** Just two parts of a head wave: its angles keep Snell's law, and the last sum of its
  time is right to half a millionth. Nothing is proved of the direct ray's time.
- **Checked as it runs:** Every direct ray reaches its station, or the program panics.

### Every reading once (rule 3)
- **Proved:** If the input doesn't change while it's read, and the reports are written without
  error, then each line below the header that isn't blank has exactly one entry among all the
  printed events, and no other line has any. That holds however the input is cut into pieces, and
  across the batches of reports. The output is those events' reports and nothing else. Each report
  ends with a table that has a row for each entry, with its line number and `used` or `rejected`.
  The program exits with 0 just when every event is located, unless it was only asked for help.
- **Proved:** With `--catalogue`, the output is the header and the located events' rows instead, and
  each of an event's lines is in its row once, as used or rejected. If it has no row, they're all in
  its line on standard error.
- **Only tested:** That a CR alone hides no reading, since the proof's lines end at each LF. Also
  cutting a line into cells, that each reading ends up under the event that it names, and the remark
  that an event may be two earthquakes.

### Four usable readings (rule 4)
- **Proved:** A location lists at least four readings as used, all usable, and no two of them are of
  one phase at one station. An event is only left unlocated if fewer than four are usable and not
  outliers. A reading is usable just when its line is well formed, with an event, a known station,
  `P` or `S`, a time and a valid error or none, and no earlier such line of its event has its
  station and phase. That's proved in two steps, from a line's cells to what's stored, and from that
  to a reading.
- **Only tested:** That what's stored stays as it was between those steps, reading a time or an
  error from its cell, refusing a misspelt `error_s`, and which readings are outliers.

### The best fit and the range (rule 5)
- **Only tested,** and it isn't exact. The tests probe for what the search has missed, in an ordinary
  crust, in tables with slow layers under fast ones, and with errors down to 0.001 s. Those last
  events mostly have three stations, and the others 4 to 9. The probe found:

  | A miss | Of 60,000 with slow layers | Of 30,000 in an ordinary crust | Of 40,000 with small errors |
  |-|-|-|-|
  | A fit whose chi-square is less by over 0.1 | 6 | 0 | 0 |
  | The same, by over 1 | 1 | 0 | 0 |
  | A source that fits almost as well, outside a range by over a tenth of its width | 5 | 7 | 2 |
  | The same, by over half | 0 | 1 | 1 |

  The probe can miss things too. A range that's too short can be wrongly called pinned down.
- On made-up events, the built program rejects the wild readings, and the depth range held the
  true depth in 972 of 1,000 events.

### The verdict on a depth (rule 6)
- **Proved:** A report says that the depth is pinned down just when all of these hold:
  - Its range of depths is no wider than `--depth-span`.
  - Its ranges clear the floor and sides of the search, and leave little rock above it unsearched.
  - Its readings scatter by no more than five times their errors.
  - No rival was found. If only this fails, it says that it isn't clear which reading is wild.
- **Proved:** The printed depths take in that range, and are at most 20 m wider.
- **Only tested:** Finding the ranges and the scatter, which is rule 5.

### Which reading is wild (rule 6)
- **Proved:** If a depth is pinned down among 12 or fewer usable readings, then each reading that was
  rejected as wild was tried in place of each used one. Either a search found nothing that fits
  almost as well, or a quick check found times too far apart for any source.
- **Where that stops:** A search can miss a fit, as under rule 5. And a wild reading can fit better
  than a sound one, so the wrong one may be rejected, or none, and a wrong depth be pinned down.
- **Only tested:** That quick check, the formula for "almost as well", taking readings back and
  changing their places, and that the warnings name just the rivals. Of 3,000 made-up events with P
  and S at three stations and one wild reading, 355 lost a sound reading, and none of those was
  pinned down over 3 km from the true depth. It can happen, though: in other trials with one
  wild reading, 11 to 26 of each 4,000 events were pinned down over 3 km from the true depth.

### Fitted to the readings that are used (rule 7)
- **Proved:** A location's best point and its chi-square are exactly what a fresh search finds from
  just the readings that are listed as used, however many other fits were tried on the way.
- **Only tested:** That the ranges, and the latitude, longitude and time of that point, come from
  the same readings.

### Corrections (rule 8)
- **Proved:** The readings that an event lists and is fitted to are the file's, with each usable
  one's own correction taken off its time, and nothing else changed.
- **Only tested:** That the whole event then equals the one from times that were edited by hand,
  though the code that locates it is never shown a correction. Also reading the file of corrections,
  looking up the one for a station and phase, and the numbers in the `correction s` column.

### Learning them (rules 9, 10 and 11)
- **Proved:** The reports of `--learn` go by the corrections that are read back from the text that
  it saves, by the same parser as `--corrections` uses.
- **Proved,** each as a separate step of a round:
  - An event offers only its used readings' residuals, and none if it has a rival.
  - Of the events that may teach, one is left out just when nothing fits it and its RMS residual is
    over three times the median. That never leaves them all out.
  - A correction is left alone if under five readings were counted for it.
  - A round that moves any correction by over a millisecond doesn't count as settled.
- **Proved:** If learning ends unsettled, the program prints the line that says so, even if the save
  or the reports then fail. Standard error may still lose it.
- **Where that stops:** Nothing proves that the corrections settle, or come near the true delays.
- **Proved:** The program's only way to write a file is the library's `io.save_new`, which refuses a
  name that's taken. That's taken on trust. On a disk with neither hard links nor an exclusive
  rename, it could replace a file that another program made in the same instant.
- **Only tested:** That the two runs print the same bytes, putting those steps together into a round,
  which events may teach, the counts, the means and the file's rows. Also which round is the last,
  that it's the one that's judged, and the change that's printed. `test/learning.py` works each
  round out again from the printed reports, and `test/settling.py` goes a round at a time. A
  simulation tries a full or failing disk, a kill, a power cut, and two runs at once.
- Of 2,400 made-up events at 12 stations with P delays of about 0.15 s, learning cut the median miss
  in depth from 0.79 to 0.14 km, and the warnings that readings disagree from 2,122 to 0.

### The catalogue (rule 12)
- **Proved:** An event is located in the same way for a row as for a report. The row's name, time,
  position, depths, distances each way and RMS residual are the text that's in the report, it counts
  the warnings and the rivals, and it says `yes` just when the report says that the depth is pinned
  down.
- **Only tested:** The header's words, that the line numbers rise, that the report prints a line for
  each warning that's counted, and that two runs with the same options get the same settings and
  learn the same corrections. `test/catalogue.py` copies each row out of its report, and compares them.

### Skipping trial sources
To [save time](#speed), the search skips most trial sources, going by cheap bounds on their misfit.
- **Proved,** if those bounds are right: when the grid picks its best cells to look at more closely,
  it skips none that belongs among them, and keeps none unscored that doesn't. And when it picks a
  starting point, or a step in the search for outliers, it skips only by a standard that some source
  is sure to meet.
- **Only tested:** The bounds, the other skips, and so that skipping changes no answer. On random
  events, every number is that of the plain version in `src/plain/`, to the last bit. That version
  skips nothing, but it's given the points from the ladder and the dives, and the chi-squares for
  the second look at a small event.
- The picks' rounding errors are added as if they all went the worst way. The allowance for each one
  comes from measurement, and isn't proved. Of 27 million scores, with up to 480 picks, none used
  over 0.71 of its bound. One beyond it could end a search at another point that fits about as well.

## Speed

Most trial sources are never scored in full. Cheap bounds on their misfit show that they can't be
the search's next choice, and rays are shot only from those that are left in doubt. The narrowing
grid's bounds come from rays to a few distances (`src/estimates.stet`), and the final descent's from
Taylor series around a nearby source (`src/anchor.stet`). A grid can step over a thin pit at a
boundary, so a ladder of depths through every layer is tried as well (`src/ladder.stet`). With
errors under 0.01 s, or in very slow rock, a pit can slip between both, so the search also dives
down the slopes from many starts (`src/dives.stet`).

On four cores with AVX-512:

| Load | Time | To run it |
|-|-|-|
| A year's readings: 5,000 events and 125,000 readings, in 8 layers | 2.2 s, in 25 MB | `slow/year.py FOLDER` writes the files |
| 1,000 events of 20 readings | 0.3 s | `slow/full_size.py tmp/locate` |
| One event with 500 readings and 100 layers | 1.0 s | The same |

With AVX2 alone, the year takes twice as long. The bounds help little where a source is above the
lowest station, or where picks that are hours apart can't be rejected, so such events are slower.
Very slow rock is where a wave goes under 16 m in a reading's error, and locating may be slower
there. The dives typically add a third to a half, and make the event with 100 layers about five times as
slow. A small event that has lost a reading takes about half as long again, for its second look.
`--learn` locates every event once in each round and once more for the reports, so it takes up to
100 times as long. It holds a round's residuals until their median is known, which adds
10 MB for the year.

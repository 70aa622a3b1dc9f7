# locate

`locate` finds where and when a small earthquake happened, from the times at which it reached each
station. It's for an analyst at a monitoring post, who has those times, a list of stations and a
table of wave speeds in layers of rock. For each earthquake it gives the best position, depth and
origin time, with the range that fits almost as well. It also says when the stations can't pin down
the depth.

## Try it

From the top of this folder, build the program and run it on the made-up example:

    stet build -o tmp/locate
    tmp/locate --layers example/layers.csv --stations example/stations.csv example/readings.csv

It prints a report on each of three events. This is the first:

    Event opak-1
               best fit                  fits almost as well
    latitude   -7.9606                   0.44 km south to 0.44 km north
    longitude  110.4591                  0.39 km west to 0.39 km east
    depth      12.23 km                  11.27 to 13.17 km
    origin     2027-01-07T22:13:19.984Z  0.11 s earlier to 0.10 s later
    The depth is pinned down.
    Used 8 of 10 readings, with an RMS residual of 0.039 s. The nearest station is 8.3 km away.

    line  station  phase    km  path    travel s  residual s  status
       2  IMOG     P       8.3  direct     2.707      -0.011  used
       3  IMOG     S       8.3  direct     4.694       0.012  used
       4  WONO     P      15.8  direct     3.644      -0.038  used
       5  WONO     S      15.8  direct     6.319      -0.023  used
       6  BARO     P      20.7  direct     4.325       0.041  used
       7  BARO     S      20.7  direct     7.500       9.865  rejected: disagrees with the rest
       8  PRAM     P      23.3  direct     4.754       0.002  used
       9  PRAM     S      23.3  direct     8.245       0.091  used
      10  WATE     P      35.1  direct     6.610      -0.014  used
      11  WTAE     S                                          rejected: unknown station

In [the rest](example/report.txt), the second event's depth isn't pinned down, and the third has too
few readings to be located. That makes this run exit with 1.

## How far to trust it

The bookkeeping is proved, and the seismology is only tested.

- **It's proved** that every reading is listed once, as used or rejected, and that an event with
  fewer than four usable readings gets no location. It's proved that each arrival is the earliest of
  the times that were worked out, that the verdict on a depth follows from the ranges that were
  found, and that a row of the catalogue has its report's numbers.
- **It's only tested** that the travel times are right, that the search finds the best fit and the
  whole range, and that the right readings are rejected. No proof says that a location is near the
  true one, and a wrong depth is sometimes called pinned down.

Read [the limits](#limits) before you rely on a depth. The detail of
[what's proved](#whats-proved-and-whats-only-tested) comes after them.

## Input

Each file is CSV, with its column names on the first line. A *reading* is one line that gives the
time at which a P or S wave reached a station.

| File | Columns |
|-|-|
| `--layers` | `top_km` below sea level, `vp_km_s` and `vs_km_s`, from the top down |
| `--stations` | `station`, `latitude`, `longitude` and `elevation_m` |
| `--corrections`, which is optional | `station`, `phase` and `correction_s` |
| The readings, or `-` for standard input | `event`, `station`, `phase` (`P` or `S`), `time` (with `Z` or an offset such as `+07:00`), and optionally `error_s`, the time's standard error |

Other columns are ignored. But if the readings have no `error_s`, a column whose name begins with
`err`, in any case, stops the run.

| Option | Default | Meaning |
|-|-|-|
| `--error` | 0.1 s | The standard error of a reading that gives none |
| `--depth-span` | 10 km | The widest range of depths that counts as pinned down |
| `--reach` | 300 km | How far to search each way from the first station reached |
| `--max-depth` | 700 km | How deep to search |
| `--catalogue` | | Print [a row of CSV](#a-catalogue-for-a-map) for each located event, in place of the reports |
| `--learn` | | A new file, for [corrections](#station-corrections) that are worked out from the readings |
| `--rounds` | until it settles | Exactly how many rounds `--learn` takes, from 1 to 100 |

It exits with 0 if every event was located, 1 if one wasn't or there were no readings, 2 for a bad
file or option, 3 if output was lost or `--learn` couldn't write its file, and 141 if the output's
reader went away, as after `| head`.

Only an event's first usable reading of a phase at a station counts, and the rest are rejected as
repeats. If one is over 60 s from the line that it repeats, two earthquakes may share a name. The
first such line of each event is named on standard error, and the exit code is the same:

    locate: Event opak-1 may be two earthquakes: line 12 repeats line 2, over 60 s apart.

## Reading the report

A *residual* is how many seconds later a reading was than predicted. A path is `direct`, or a `head`
wave, which runs along the boundary between layers at the depth shown.

The best fit has the least *chi-square*, which is the sum of the squared residuals, each in units of
its reading's error. A source fits *almost as well* if its chi-square is within 4 of that, which
makes each range about a 95% interval. If the readings scatter by more than their errors, the 4 is
scaled up to match.

A depth is *pinned down* just when all of these hold:
- Its range is no wider than `--depth-span`.
- The ranges clear the floor and sides of the search, and leave little rock above it unsearched.
- The readings scatter by no more than five times their errors.
- No rejected reading has a rival, which is explained next.

### Wild readings

A reading that the others outvote is *wild*, and is rejected as `disagrees with the rest`. Among a
few readings the blame can go astray, so an event with at most 12 usable ones gets a second look:
- A rejected reading is taken back if using it too raises the chi-square by no more than 4.
- Failing that, it changes places with a used one, at any station, if that lowers the chi-square by
  more than 4.

Where several qualify, the least chi-square goes first, and the rest are judged again.

After that, a used reading is a *rival* of a rejected one if changing their places would fit almost
as well. The readings can't say which is wrong, so a rival stays used and changes no number. But
each pair gets a warning, and a depth that would have been pinned down isn't:

    DEPTH NOT PINNED DOWN: it isn't clear which reading is wild.
    Warning: line 5 could be the wild reading, in place of line 2.

## A catalogue for a map

`--catalogue` prints CSV in place of the reports, with a row for each located event, in the same
order. It works with every other option, and the exit codes are the same.

    tmp/locate --layers example/layers.csv --stations example/stations.csv \
      --catalogue example/readings.csv > tmp/map.csv

That writes:

    event,origin,latitude,longitude,depth_km,depth_from_km,depth_to_km,pinned,warnings,rms_s,used_lines,rejected_lines,south_km,north_km,west_km,east_km
    opak-1,2027-01-07T22:13:19.984Z,-7.9606,110.4591,12.23,11.27,13.17,yes,0,0.039,2 3 4 5 6 8 9 10,7 11,0.44,0.44,0.39,0.39
    opak-2,2027-01-07T22:46:40.091Z,-7.8968,110.4178,9.97,0.00,83.50,no,1,0.004,12 13 14 15,,3.07,3.06,0.89,0.89

The name, time and numbers are as the report prints them. `pinned` says whether the depth is pinned
down, and `warnings` counts all the report's warnings. `used_lines` and `rejected_lines` have the
line numbers of all the event's readings, faulty ones included. The last four columns say how far
each way the epicentre could be.

An event that isn't located has no row. So that no reading goes unlisted, it gets a line on standard
error, and its report says why each was rejected:

    locate: Event opak-3: NOT LOCATED. Rejected lines: 16 17 18

## Station corrections

The rock under a station makes it steadily late or early. `--corrections FILE` takes that off its
times. A positive correction means that the station reads late. Each is from -60 to 60 s, rounded to
a millisecond, and one that isn't listed is 0. An unknown station, a phase other than `P` or `S`, a
bad number, or a repeated station and phase stops the run, naming the line.

`--learn FILE` works the corrections out from the readings, writes them, and prints the reports with
them. It never replaces a file. These two runs print [the same reports](example/swarm_report.txt):

    rm -f tmp/learned.csv
    tmp/locate --layers example/layers.csv --stations example/stations.csv \
      --learn tmp/learned.csv example/swarm.csv
    tmp/locate --layers example/layers.csv --stations example/stations.csv \
      --corrections tmp/learned.csv example/swarm.csv

The first also says `locate: learned 10 of 18 corrections`, as four stations have no readings. Its
file has both phases of every station, with how many readings taught each in the last round:

    station,phase,correction_s,readings
    IMOG,P,-0.108,7
    IMOG,S,-0.141,7
    ...

Every rule goes by the corrected times, and each table of readings gains a column, `correction s`.
The travel time is still the ray's own, and the residual is what's left after the correction.

Learning starts from `--corrections`, or from 0. Each round locates every event, and then changes
all the corrections at once:
- An event *teaches* if it uses at least six readings and has no rival, unless its range reaches the
  edge of the search. Only its used readings teach.
- But of those, an event that no source fits doesn't teach if its printed RMS residual is over three
  times the median of them all. Large delays raise the median too, so they're still learned.
- Where at least five readings of a station's phase teach, the mean of their printed residuals,
  weighted by one over the error squared, is added to its correction. The others stay.

It goes on until a round changes no correction by more than 0.001 s, for at most 100 rounds, and
keeps that round's changes. If the last round changed one by more, it says so after the count, with
the same exit code. To go on, learn again with `--corrections`.

    locate: the corrections haven't settled: the last round moved one by 0.004 s

## Limits

### The search and its ranges
- The ranges take the table of speeds and any corrections to be exact, and the layers to be flat,
  which suits stations within a few hundred km.
- No source is tried above the top of the first layer. Make that top negative, up to the highest
  station, or a shallow source may not be pinned down.
- The search can miss a better fit or give too short a range, and such a range can be wrongly called
  pinned down. That happened in about one event of 5,000, but that rate is only for
  [the kinds of event that were tested](#the-best-fit-and-the-range-rule-5).
- A network only a few km wide can get too short a range for a deep source, far more often. Of 2,000
  made-up events 100 to 250 km deep, with errors of 0.01 s for P and 0.02 s for S, at networks 3 km
  wide, 80 were pinned down though the true source fitted almost as well and lay over 1 km outside
  the range. The worst was 6 km outside. At networks 12 km wide, there were two.
- With small errors, the range of origin times can be a little short when two depths fit.
- Stations in a line can't tell which side of it a source is on. So look at the ranges north and
  east, or a row's last four columns, even where the depth is pinned down.

### Mistakes in the input
- Errors in a column such as `sigma` or `eror_s` pass unnoticed, and `--error` is used.
- Two earthquakes that share a name but no station and phase have no repeats, so they get no remark.

Each of these can leave a wrong depth pinned down, with no warning:
- Among four or five readings none is rejected as wild, so a wild one can pass unseen.
- A wild reading can fit better than a sound one, which is then rejected in its place.
- Only one exchange is tried at a time, so two wild readings can get two sound ones blamed. So a
  misplaced station can get a sound one rejected, most often where there are only four.
- Events with more than 12 usable readings get no second look.

### Learning
- Corrections that have settled may still be creeping by a millisecond a round.
- A delay that always gets its readings rejected is never learned, and has to be given by hand.
- If the events are all in one place, a delay can't be told from a shift of them all.
- One event with tiny errors can outweigh all the rest, since residuals are weighted by their
  errors.
- A mixed-up event still teaches if it's within three times the median, as it is when half of the
  events are as bad, or if its verdict isn't that no source fits, as with large errors.

## What's proved, and what's only tested

The numbers are those of the rules in NOTES.md, and `stet prove --list-claims` prints the claims. A
proof covers the runs that finish, and doesn't rule out a crash. Whatever isn't called proved here
is only tested. For every rule, that includes passing on the options and laying out the figures as
text.

### Travel times (rules 1 and 2)
It's **proved** that the paths considered include a head wave along every edge of a layer that's
faster than all the rock on the way to it, though speeds within a billionth may count as equal. Of
the times worked out for those and the direct ray, the earliest is taken. A head wave's angles keep
Snell's law, and the last sum of its time is right to half a millionth.

It's **only tested** that a whole time is right, to ten millionths against `src/plain_rays.stet`,
and against a solver in Python. So are two shortcuts that leave out paths that can't be first,
giving each depth its own saved paths, and passing on the time and the path's name. That the direct
ray reaches its station is checked on every call.

### Every reading once (rule 3)
It's **proved** that each line below the header that isn't blank is listed exactly once, as used or
rejected, and that no other line is. That assumes that the input doesn't change while it's read, and
that the output is written without error. The output is just the reports, or the catalogue's header
and rows. Unless it was only asked for help, the program exits with 0 just when every event is
located.

It's **only tested** that a CR alone hides no reading, that a line is cut into the right cells and
listed under the event that it names, and that a reused name gets its remark.

### Four usable readings (rule 4)
It's **proved** that a location uses at least four usable readings, and that an event is only left
unlocated if fewer than four are usable and not wild. A reading is usable just when its line is well
formed, with an event, a known station, `P` or `S`, a time and a valid error or none, and it isn't a
repeat.

It's **only tested** that a line stays as it was stored until its event is located. So are reading a
time or an error from its cell, refusing a misspelt `error_s`, and which readings are wild.

### The best fit and the range (rule 5)
This is **only tested**, and it isn't exact. A second search is told where each made-up event really
was, and looks for good fits that the program missed. The events with small errors, down to 0.001 s,
mostly have three stations, and the others have 4 to 9.

| What the program missed | Of 60,000 with slow layers under fast ones | Of 30,000 in an ordinary crust | Of 40,000 with small errors |
|-|-|-|-|
| A fit whose chi-square is less by over 0.1 | 6 | 0 | 0 |
| The same, by over 1 | 1 | 0 | 0 |
| A source that fits almost as well, outside a range by over a tenth of its width | 5 | 7 | 2 |
| The same, by over half | 0 | 1 | 1 |

That second search can miss things too. In another test, with some wild readings, the range held the
true depth in 972 of 1,000 events.

### The verdict on a depth (rule 6)
It's **proved** that a report says that the depth is pinned down just when
[the four conditions](#reading-the-report) hold of what was found. The printed depths take in the
range, and are at most 20 m wider. If a depth is pinned down among 12 or fewer usable readings, each
wild one was tried in place of each used one, and a search or a quick check of the times ruled that
out.

Those searches and that check are **only tested**, as are the ranges, the scatter, the formula for
"almost as well", the second look, and that the warnings name just the rivals. Of 3,000 made-up
events at three stations with one wild reading, 355 lost a sound reading, and none of those was
pinned down over 3 km from the true depth. But in three other trials of 4,000 events, 11 to 26 were
pinned down with the true depth over 3 km outside the range.

### What a location is fitted to (rules 7 and 8)
It's **proved** that a location's best point and its chi-square are what a fresh search finds from
just the readings that are listed as used. Those are the file's readings, with each one's correction
taken off its time and nothing else changed.

It's **only tested** that the ranges and the printed place and time come from the same readings, and
that the whole event equals the one from times that were edited by hand. So are reading the
corrections, looking one up and printing it.

### Learning (rules 9, 10 and 11)
It's **proved** that the reports of `--learn` go by the text that it saves, read as `--corrections`
would read it. If learning ends unsettled, the program says so even if the save or the reports fail,
though standard error may lose that line. Each of these steps is proved by itself:
- Only used readings teach, and none does in an event with a rival.
- An event that may teach is left out just when nothing fits it and its RMS residual is over three
  times the median. That never leaves them all out.
- A correction is left alone if under five readings were counted for it.
- A round that moves any correction by over a millisecond doesn't count as settled.

It's also **proved** that files are only written by the library's `io.save_new`, which is trusted to
refuse a name that's taken. On a disk with neither hard links nor an exclusive rename, it could
replace a file that another program made in the same instant.

It's **only tested** that the two runs print the same bytes, and that those steps make up a round.
So are which events may teach, the means, the file's rows, when learning stops and by which round
it's judged, and what a failing disk or a power cut leaves. Nothing proves that the corrections
settle or come near the true delays. For 2,400 made-up events with P delays of about 0.15 s,
learning cut the median miss in depth from 0.79 to 0.14 km.

### The catalogue (rule 12)
It's **proved** that an event is located in the same way for a row as for a report, and that the row
has the report's name, time and numbers. It counts the warnings and the rivals, and says `yes` just
when the report says that the depth is pinned down.

It's **only tested** that the header is right, that the line numbers rise, that the report prints
each warning that's counted, and that two runs learn the same corrections.

### Skipping trial sources
To save time, the search skips most trial sources, going by cheap bounds on their chi-square. If
those bounds are right, it's **proved** that the grid skips none of its best cells, and keeps none
unscored that isn't among them. A starting point, or a step in the search for wild readings, is only
skipped by a standard that some source is sure to meet.

The bounds and the other skips are **only tested**. On random events, every number matches the plain
version in `src/plain/` to the last bit. That skips nothing, but it borrows the good fits that the
later stages find, and the second look's chi-squares. The allowance for rounding is measured: none
of 27 million scores used over 0.71 of it. One beyond it could end a search at another point that
fits about as well.

## Speed

The search tries an ever finer grid of sources, and shoots rays from 16 of them at once with the
processor's vector (SIMD) instructions. It then tries depths all through each layer, for good fits
that the grid stepped over. These times are on four cores with AVX-512, and with AVX2 alone the year
takes twice as long.

| Load | Time | To run it |
|-|-|-|
| A year of 5,000 events and 125,000 readings, in 8 layers | 2.2 s, in 25 MB | `slow/year.py FOLDER` writes the files |
| 1,000 events of 20 readings | 0.3 s | `slow/full_size.py tmp/locate` |
| One event with 500 readings and 100 layers | 1.0 s | The same |

Some work takes longer:
- With errors under 0.01 s, the search also goes downhill from many starting points. The same goes
  for very slow rock, where a wave goes under 16 m in a reading's error. That typically adds a third
  to a half, and makes the event with 100 layers about five times as slow.
- Little can be skipped where a source is above the lowest station, or where readings that are hours
  apart can't be rejected.
- A small event that has lost a reading takes about half as long again, for its second look.
- `--learn` locates every event once in each round and once more for the reports, so it takes up to
  100 times as long. It also adds 10 MB for the year.

## Finding your way in the code

`src/main.stet` is the command, and each other module begins by saying what it's for. The top of
`src/solution.stet` says how the search's stages follow one another. A module's tests are beside it,
and those of the whole command are in `src/command/`, by subject. The scripts in `test/` check the
built program, and `stet test --scripts` runs them all.

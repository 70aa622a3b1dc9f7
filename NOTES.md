# Notes

## Rules that must always hold
1. Each predicted arrival is the earliest of the paths considered, which are the direct ray and the
   head waves, in flat layers.
2. Each predicted arrival matches a plain ray solver, to ten millionths of its travel time.
3. Every reading is listed exactly once, as used or rejected. With `--catalogue`, that's in its
   event's row, or on standard error if the event isn't located.
4. An event with fewer than four usable readings is never given a location.
5. No place that the search finds fits clearly better than the one reported, and the range takes in
   those that fit almost as well, as reliably with small errors as with ordinary ones. The search
   isn't exhaustive, and a rare miss is acceptable: it loses a better fit, or gives too short a
   range, in about one event of 5,000 of the kinds that README.md says were tested.
6. A depth is never called pinned down when its range is wide or was cut short by the search, or
   when nothing fits the readings. Among 12 or fewer usable readings, nor is it while a rejected
   reading has a rival, as README.md defines one.
7. A location is fitted to just the readings that are listed as used.
8. Corrections give just the locations, ranges, verdicts, warnings and rejections that taking them
   off the times by hand would.
9. The reports that `--learn` prints are, byte for byte, those that `--corrections` gives with the
   file that it wrote.
10. No existing file is ever changed.
11. Learning never ends with a correction still moving by over a millisecond without saying so.
12. A row of `--catalogue` never disagrees, in any column, with the report that the same event gets
    without it. So it says `yes` just when that report says that the depth is pinned down.

## Other rules

### Input
- A bad row of layers or stations stops the run. A bad line of readings is only rejected.
- A reading is one line, which ends in LF or CR LF, so a quoted cell can't hold a line break. A CR
  alone gets its whole line rejected, or in the header stops the run.
- Names and phases are matched exactly, including their case. `Pn`, `Pg` and the like are rejected.
- Stations with different codes count separately, even if they stand in one place.
- A line that's rejected for another fault is neither a repeat nor the first of its kind.
- The remarks that an event may be two earthquakes come before any learning or report, in the
  events' order.
- Readings with no event name are listed together, and count as an event that wasn't located.
- The first layer reaches up to any station above it. Depths and elevations are rounded to a metre.

### Wild readings
- Outliers are looked for only if a reading misses the best fit by over three of its errors. An
  outlier misses the source of least absolute residuals by over five times both its own error and
  the typical miss. The worst go first, and the rest are judged again while six or more are left.
  That holds even when the true source is outside the search.
- If 16 or fewer readings are left and they fit poorly, an outlier changes places with the other
  phase at its station where that's clearly better.
- An outlier that's within three of its errors of the best fit of the rest is used after all.
- README.md's second look at a small event comes after those three rules, and they aren't applied
  again. It takes one reading at a time, even where two stations in one place have the same time.

### Ranges and warnings
- Readings that scatter by over twice their errors get a warning. There are also warnings for fewer
  than three stations, for a best fit at the top of the first layer, and for no station within 10 km
  or twice the depth. None of these changes the verdict.
- The warnings of rivals come last, in order of the rejected line and then the used one.
- A range that reaches the top of the first layer is cut short if a station that was used stands
  higher. That's let pass if going on up to the highest would add no more than a tenth to the range,
  and keep it within the limit.
- Where many depths fit equally, the one that's given as the best is arbitrary.
- A range spans all the sources that fit, so it may take in a gap between them. It's rounded outward
  after the depth is judged, so one that's pinned down may be printed 0.02 km wider than the limit.
- A range's north and east are those at the first station reached.

### Corrections
- A correction's range is checked before it's rounded, so 60.0004 is refused. Half a millisecond is
  rounded away from zero.
- A file of corrections needs its three column names, even if it has no rows.
- An event whose range may go on above the top of the first layer can teach. That isn't the verdict
  about the edge of the search.
- A round's change to a correction is what's left after the limit of 60 s, so one that's held there
  has settled.
- `--learn` takes a folder or a link, even a broken one, for a file that exists. A file that appears
  while it's learning is left alone too, with exit 2 and no reports.
- If that file is written whole, but the disk then fails to sync its folder, the run goes on with a
  warning that a power cut may lose it. If the disk won't even show whether it's there, the run
  exits with 3 and says that it may not be saved.
- If the reports are lost after `--learn` has written its file, the file stays, and the count of
  learned corrections isn't printed.

### The catalogue
- A catalogue has its header even if no event is located. With no readings at all, it has none.
- A control character in a name is shown as U+FFFD, as it is in a report. Nothing is added to a name
  that a spreadsheet would take for a formula, such as `=a`.
- The events that have no row are listed after the last row. If that list can't be written, output
  was lost, and the run exits with 3, or 141 if its reader went away.

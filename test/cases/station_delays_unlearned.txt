Event a
           best fit                  fits almost as well
latitude   -7.9518                   1.15 km south to 1.14 km north
longitude  110.4522                  0.78 km west to 0.77 km east
depth      10.30 km                  8.15 to 12.37 km
origin     2027-01-01T00:10:00.106Z  0.21 s earlier to 0.20 s later
The depth is pinned down.
Warning: the readings disagree by more than their errors allow.
Used 8 of 10 readings, with an RMS residual of 0.113 s. The nearest station is 7.2 km away.

line  station  phase    km  path    travel s  correction s  residual s  status
   2  IMOG     P       7.2  direct     2.330         0.000      -0.056  used
   3  IMOG     S       7.2  direct     4.039         0.000      -0.005  used
   4  WONO     P      16.6  direct     3.591         0.000       0.073  used
   5  WONO     S      16.6  direct     6.228         0.000       0.236  used
   6  PRAM     P      22.5  direct     4.498         0.000      -0.094  used
   7  PRAM     S      22.5  direct     7.801         0.000       7.893  rejected: disagrees with the rest
   8  WATE     P      34.1  direct     6.359         0.000       0.085  used
   9  WATE     S      34.1  direct    11.030         0.000       0.114  used
  10  BARO     P      21.9  direct     4.379         0.000      -0.095  used
  11  WTAE     S                                                        rejected: unknown station

Event b
NOT LOCATED: fewer than 4 readings are usable.

line  station  phase  km  path  travel s  correction s  residual s  status
  12  IMOG     P                                                    rejected: too few usable readings
  13  IMOG     S                                                    rejected: too few usable readings
  14  WONO     P                                                    rejected: too few usable readings

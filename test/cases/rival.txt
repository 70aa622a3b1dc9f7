Event doubt
           best fit                  fits almost as well
latitude   -8.2232                   1.84 km south to 1.79 km north
longitude  110.3951                  1.38 km west to 1.44 km east
depth      48.98 km                  46.23 to 51.68 km
origin     2027-01-06T08:14:06.139Z  0.30 s earlier to 0.30 s later
DEPTH NOT PINNED DOWN: it isn't clear which reading is wild.
Warning: line 5 could be the wild reading, in place of line 2.
Used 5 of 6 readings, with an RMS residual of 0.007 s. The nearest station is 20.0 km away.

line  station  phase    km  path    travel s  residual s  status
   2  IMOG     P      33.4  direct     8.981      -1.320  rejected: disagrees with the rest
   3  WATE     P      48.2  direct    10.334      -0.003  used
   4  WONO     P      36.5  direct     9.262      -0.011  used
   5  WONO     S      36.5  direct    16.191       0.000  used
   6  BARO     P      20.0  direct     8.035       0.006  used
   7  PRAM     P      53.2  direct    10.873       0.008  used

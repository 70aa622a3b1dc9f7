Event four
           best fit                  fits almost as well
latitude   -8.0021                   0.73 km south to 0.75 km north
longitude  110.4561                  0.42 km west to 0.42 km east
depth      8.20 km                   6.44 to 9.64 km
origin     2027-01-06T08:14:09.885Z  0.13 s earlier to 0.12 s later
DEPTH NOT PINNED DOWN: it isn't clear which reading is wild.
Warning: line 6 could be the wild reading, in place of line 5.
Used 7 of 9 readings, with an RMS residual of 0.043 s. The nearest station is 11.2 km away.

line  station  phase    km  path    travel s  residual s  status
   2  WTAE     P                                          rejected: unknown station
   3  IMOG     P      11.2  direct     2.604       0.031  used
   4  IMOG     S      11.2  direct     4.514      -0.019  used
   5  BARO     P      16.9  direct     3.472       1.803  rejected: disagrees with the rest
   6  BARO     S      16.9  direct     6.021      -0.006  used
   7  WATE     P      36.6  direct     6.703       0.012  used
   8  WATE     S      36.6  direct    11.628      -0.102  used
   9  WONO     P      16.6  direct     3.440      -0.004  used
  10  WONO     S      16.6  direct     5.964      -0.029  used

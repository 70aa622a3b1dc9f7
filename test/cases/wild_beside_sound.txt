Event both
           best fit                  fits almost as well
latitude   -7.8290                   0.90 km south to 0.88 km north
longitude  110.3789                  0.45 km west to 0.45 km east
depth      22.22 km                  20.94 to 23.51 km
origin     2027-01-06T08:14:09.960Z  0.16 s earlier to 0.15 s later
The depth is pinned down.
Used 7 of 8 readings, with an RMS residual of 0.007 s. The nearest station is 10.3 km away.

line  station  phase    km  path    travel s  residual s  status
   2  WATE     P      24.6  direct     5.646       0.004  used
   3  WATE     S      24.6  direct     9.797      -0.017  used
   4  PRAM     P      15.0  direct     4.620       0.000  used
   5  PRAM     S      15.0  direct     8.016       9.914  rejected: disagrees with the rest
   6  IMOG     P      10.3  direct     4.217       0.003  used
   7  IMOG     S      10.3  direct     7.316       0.004  used
   8  WONO     P      28.9  direct     6.233      -0.003  used
   9  WONO     S      28.9  direct    10.814      -0.004  used

Event a
           best fit                  fits almost as well
latitude   -7.9798                   0.34 km south to 0.35 km north
longitude  110.5502                  0.51 km west to 0.52 km east
depth      8.42 km                   7.16 to 9.56 km
origin     2027-01-01T00:09:59.976Z  0.12 s earlier to 0.12 s later
The depth is pinned down.
Used 10 of 10 readings, with an RMS residual of 0.037 s. The nearest station is 5.9 km away.

line  station  phase    km  path    travel s  correction s  residual s  status
   2  IMOG     P      18.3  direct     3.710         0.000       0.004  used
   3  IMOG     S      18.3  direct     6.433         0.000       0.001  used
   4  WONO     P       5.9  direct     1.970         0.000      -0.017  used
   5  WONO     S       5.9  direct     3.415         0.000       0.048  used
   6  PRAM     P      26.0  direct     4.976         0.000       0.028  used
   7  PRAM     S      26.0  direct     8.630         0.000      -0.086  used
   8  WATE     P      45.3  direct     8.178       -60.000       0.016  used
   9  WATE     S      45.3  direct    14.186       -60.000      -0.033  used
  10  BARO     P      16.1  direct     3.345         0.000      -0.021  used
  11  BARO     S      16.1  direct     5.800         0.000       0.033  used

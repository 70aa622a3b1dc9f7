Event deep
           best fit                  fits almost as well
latitude   -7.9486                   0.69 km south to 0.69 km north
longitude  110.3195                  0.51 km west to 0.50 km east
depth      14.41 km                  12.87 to 15.99 km
origin     2027-01-06T08:14:09.973Z  0.16 s earlier to 0.15 s later
The depth is pinned down.
Used 5 of 6 readings, with an RMS residual of 0.016 s. The nearest station is 8.9 km away.

line  station  phase    km  path    travel s  residual s  status
   2  PRAM     P      28.8  direct     5.753       0.014  used
   3  IMOG     P       8.9  direct     3.066       0.001  used
   4  WONO     P      31.2  direct     6.134      -0.027  used
   5  WONO     S      31.2  direct    10.640       4.957  rejected: disagrees with the rest
   6  BARO     P      31.9  direct     6.210       0.017  used
   7  WATE     P      20.5  direct     4.482      -0.005  used

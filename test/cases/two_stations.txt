Event pair
           best fit                  fits almost as well
latitude   -7.9548                   6.89 km south to 11.13 km north
longitude  110.4591                  1.86 km west to 3.04 km east
depth      8.93 km                   0.00 to 11.16 km
origin     2027-01-01T00:09:59.993Z  0.27 s earlier to 0.26 s later
DEPTH NOT PINNED DOWN: a wide range of depths fits almost as well.
Warning: with fewer than three stations, the position is ambiguous.
Used 4 of 4 readings, with an RMS residual of 0.001 s. The nearest station is 8.0 km away.

line  station  phase    km  path    travel s  residual s  status
   2  IMOG     P       8.0  direct     2.248       0.000  used
   3  IMOG     S       8.0  direct     3.896       0.001  used
   4  WONO     P      15.8  direct     3.367       0.000  used
   5  WONO     S      15.8  direct     5.838      -0.001  used

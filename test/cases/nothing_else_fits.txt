Event far
           best fit                  fits almost as well
latitude   -7.8029                   1.03 km south to 1.13 km north
longitude  110.4910                  0.73 km west to 0.76 km east
depth      20.25 km                  18.49 to 22.16 km
origin     2027-01-06T08:14:10.086Z  0.25 s earlier to 0.22 s later
The depth is pinned down.
Used 5 of 6 readings, with an RMS residual of 0.017 s. The nearest station is 5.6 km away.

line  station  phase    km  path    travel s  residual s  status
   2  PRAM     P       5.6  direct     3.680       0.004  used
   3  WATE     P      37.2  direct     7.232      -0.008  used
   4  WATE     S      37.2  direct    12.549       0.035  used
   5  BARO     P      36.2  direct     7.087       0.007  used
   6  IMOG     P      16.8  direct     4.566      -0.012  used
   7  IMOG     S      16.8  direct     7.921      10.083  rejected: disagrees with the rest

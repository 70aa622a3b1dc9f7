Event clear
           best fit                  fits almost as well
latitude   -7.8307                   1.05 km south to 0.97 km north
longitude  110.5309                  1.24 km west to 1.01 km east
depth      17.45 km                  15.49 to 19.28 km
origin     2027-01-06T08:14:10.093Z  0.26 s earlier to 0.26 s later
The depth is pinned down.
Used 5 of 6 readings, with an RMS residual of 0.033 s. The nearest station is 9.8 km away.

line  station  phase    km  path    travel s  residual s  status
   2  PRAM     P       9.8  direct     3.566       0.021  used
   3  PRAM     S       9.8  direct     6.185      -0.048  used
   4  WATE     P      41.2  direct     7.738      -5.131  rejected: disagrees with the rest
   5  WATE     S      41.2  direct    13.427       0.000  used
   6  WONO     P      16.9  direct     4.317      -0.021  used
   7  WONO     S      16.9  direct     7.489       0.048  used

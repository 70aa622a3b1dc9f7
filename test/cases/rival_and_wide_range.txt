Event wide
           best fit                  fits almost as well
latitude   -8.0937                   1.08 km south to 3.10 km north
longitude  110.5193                  0.98 km west to 0.65 km east
depth      8.62 km                   0.00 to 10.17 km
origin     2027-01-06T08:14:10.018Z  0.26 s earlier to 0.26 s later
DEPTH NOT PINNED DOWN: a wide range of depths fits almost as well.
Warning: line 3 could be the wild reading, in place of line 2.
Used 5 of 6 readings, with an RMS residual of 0.019 s. The nearest station is 4.7 km away.

line  station  phase    km  path    travel s  residual s  status
   2  BARO     P       4.7  direct     1.847       1.255  rejected: disagrees with the rest
   3  BARO     S       4.7  direct     3.202       0.000  used
   4  WONO     P      16.8  direct     3.503      -0.012  used
   5  WONO     S      16.8  direct     6.075       0.027  used
   6  IMOG     P      23.5  direct     4.560       0.012  used
   7  IMOG     S      23.5  direct     7.909      -0.027  used

Event e
           best fit                  fits almost as well
latitude   -7.9298                   0.67 km south to 0.64 km north
longitude  110.4697                  0.57 km west to 0.55 km east
depth      10.27 km                  8.44 to 11.87 km
origin     2027-01-01T00:09:59.973Z  0.26 s earlier to 0.26 s later
The depth is pinned down.
Used 6 of 10 readings, with an RMS residual of 0.027 s. The nearest station is 8.3 km away.

line  station  phase    km  path    travel s  residual s  status
   2  IMOG     P       8.3  direct     2.447       0.010  used
   3  IMOG     S       8.3  direct     4.243      -0.006  used
   4  WONO     P      15.1  direct     3.372       0.035  used
   5  WONO     S      15.1  direct     5.847      -0.020  used
   6  PRAM     P      19.8  direct     4.072      -0.045  used
   7  PRAM     S      19.8  direct     7.061       0.026  used
   9  WATE     Pn                                         rejected: the phase isn't P or S
  10  WATE     P                                          rejected: the time isn't like 2027-01-08T03:14:15.92Z
  11  WATE     S                                          rejected: error_s isn't from 0.001 to 1000
  12  BARO     P                                          rejected: too many cells, or a stray quote

Readings with no event
NOT LOCATED: fewer than 4 readings are usable.

line  station  phase  km  path  travel s  residual s  status
  13  BARO     S                                      rejected: no event name

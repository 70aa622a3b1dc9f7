Event a
           best fit                  fits almost as well
latitude   -7.9506                   0.51 km south to 0.50 km north
longitude  110.4601                  0.35 km west to 0.35 km east
depth      10.94 km                  10.00 to 11.87 km
origin     2027-01-01T00:10:00.014Z  0.10 s earlier to 0.10 s later
The depth is pinned down.
Used 8 of 10 readings, with an RMS residual of 0.026 s. The nearest station is 7.9 km away.

line  station  phase    km  path    travel s  correction s  residual s  status
   2  IMOG     P       7.9  direct     2.490        -0.120      -0.004  used
   3  IMOG     S       7.9  direct     4.317        -0.210       0.018  used
   4  WONO     P      15.7  direct     3.520         0.250      -0.014  used
   5  WONO     S      15.7  direct     6.104         0.431       0.021  used
   6  PRAM     P      22.2  direct     4.494         0.000       0.002  used
   7  PRAM     S      22.2  direct     7.794         0.000       7.991  rejected: disagrees with the rest
   8  WATE     P      34.9  direct     6.514         0.000       0.022  used
   9  WATE     S      34.9  direct    11.300         0.000      -0.064  used
  10  BARO     P      21.6  direct     4.375         0.000       0.001  used
  11  WTAE     S                                                        rejected: unknown station

Event b
NOT LOCATED: fewer than 4 readings are usable.

line  station  phase  km  path  travel s  correction s  residual s  status
  12  IMOG     P                                                    rejected: too few usable readings
  13  IMOG     S                                                    rejected: too few usable readings
  14  WONO     P                                                    rejected: too few usable readings

Event opak-1
           best fit                  fits almost as well
latitude   -7.9606                   0.44 km south to 0.44 km north
longitude  110.4591                  0.39 km west to 0.39 km east
depth      12.23 km                  11.27 to 13.17 km
origin     2027-01-07T22:13:19.984Z  0.11 s earlier to 0.10 s later
The depth is pinned down.
Used 8 of 10 readings, with an RMS residual of 0.039 s. The nearest station is 8.3 km away.

line  station  phase    km  path    travel s  residual s  status
   2  IMOG     P       8.3  direct     2.707      -0.011  used
   3  IMOG     S       8.3  direct     4.694       0.012  used
   4  WONO     P      15.8  direct     3.644      -0.038  used
   5  WONO     S      15.8  direct     6.319      -0.023  used
   6  BARO     P      20.7  direct     4.325       0.041  used
   7  BARO     S      20.7  direct     7.500       9.865  rejected: disagrees with the rest
   8  PRAM     P      23.3  direct     4.754       0.002  used
   9  PRAM     S      23.3  direct     8.245       0.091  used
  10  WATE     P      35.1  direct     6.610      -0.014  used
  11  WTAE     S                                          rejected: unknown station

Event opak-2
           best fit                  fits almost as well
latitude   -7.8968                   3.07 km south to 3.06 km north
longitude  110.4178                  0.89 km west to 0.89 km east
depth      9.97 km                   0.00 to 83.50 km
origin     2027-01-07T22:46:40.091Z  1.49 s earlier to 2.29 s later
DEPTH NOT PINNED DOWN: a wide range of depths fits almost as well.
Warning: no station is close, so the depth leans heavily on the table of speeds.
Used 4 of 4 readings, with an RMS residual of 0.004 s. The nearest station is 196.3 km away.

line  station  phase     km  path        travel s  residual s  status
  12  PANG     P      196.3  head 33 km    30.184      -0.004  used
  13  CIRE     P      248.2  head 33 km    36.694       0.005  used
  14  TUBA     P      207.3  head 33 km    31.562      -0.003  used
  15  MALA     P      238.7  head 33 km    35.536       0.003  used

Event opak-3
NOT LOCATED: fewer than 4 readings are usable.

line  station  phase  km  path  travel s  residual s  status
  16  IMOG     P                                      rejected: too few usable readings
  17  IMOG     S                                      rejected: too few usable readings
  18  WONO     P                                      rejected: too few usable readings

Event far
           best fit                  fits almost as well
latitude   -8.3014                   0.84 km south to 0.84 km north
longitude  110.2001                  0.36 km west to 0.36 km east
depth      11.86 km                  11.12 to 12.60 km
origin     2027-01-01T00:09:59.965Z  0.14 s earlier to 0.14 s later
The depth is pinned down.
Warning: no station is close, so the depth leans heavily on the table of speeds.
Used 10 of 10 readings, with an RMS residual of 0.025 s. The nearest station is 49.4 km away.

line  station  phase     km  path        travel s  residual s  status
   2  WATE     P       49.4  direct         8.946      -0.011  used
   3  WATE     S       49.4  direct        15.519       0.016  used
   4  PANG     P      183.8  head 33 km    28.399       0.036  used
   5  PANG     S      183.8  head 33 km    49.880      -0.026  used
   6  CIRE     P      255.1  head 33 km    37.349      -0.025  used
   7  CIRE     S      255.1  head 33 km    65.790      -0.015  used
   8  TUBA     P      252.3  head 33 km    36.978       0.017  used
   9  TUBA     S      252.3  head 33 km    65.131       0.033  used
  10  MALA     P      261.8  head 33 km    38.214      -0.009  used
  11  MALA     S      261.8  head 33 km    67.324      -0.040  used

Event mixed
           best fit                  fits almost as well
latitude   -7.9506                   11.12 km south to 10.91 km north
longitude  110.4932                  8.94 km west to 13.25 km east
depth      17.47 km                  0.00 to 38.08 km
origin     2027-01-01T01:19:58.780Z  2.80 s earlier to 1.85 s later
DEPTH NOT PINNED DOWN: no source in the search fits these readings.
Warning: the readings disagree by more than their errors allow.
Used 10 of 10 readings, with an RMS residual of 1.333 s. The nearest station is 11.3 km away.

line  station  phase    km  path    travel s  correction s  residual s  status
  72  IMOG     P      11.3  direct     3.694        -0.108       1.444  used
  73  IMOG     S      11.3  direct     6.407        -0.141      -2.966  used
  74  WONO     P      12.1  direct     3.796         0.089      -0.005  used
  75  WONO     S      12.1  direct     6.584         0.250       1.336  used
  76  PRAM     P      22.0  direct     4.956        -0.013      -0.723  used
  77  PRAM     S      22.0  direct     8.597         0.058       0.345  used
  78  WATE     P      38.4  direct     7.311        -0.085       0.735  used
  79  WATE     S      38.4  direct    12.685        -0.069      -1.385  used
  80  BARO     P      20.2  direct     4.705         0.052      -1.026  used
  81  BARO     S      20.2  direct     8.161         0.138       0.971  used

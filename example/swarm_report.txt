Event e1
           best fit                  fits almost as well
latitude   -7.9507                   0.38 km south to 0.38 km north
longitude  110.4593                  0.34 km west to 0.34 km east
depth      10.70 km                  9.76 to 11.61 km
origin     2027-01-01T00:10:00.061Z  0.10 s earlier to 0.09 s later
The depth is pinned down.
Used 10 of 10 readings, with an RMS residual of 0.009 s. The nearest station is 7.8 km away.

line  station  phase    km  path    travel s  correction s  residual s  status
   2  IMOG     P       7.8  direct     2.449        -0.108      -0.002  used
   3  IMOG     S       7.8  direct     4.246        -0.141       0.003  used
   4  WONO     P      15.8  direct     3.511         0.089       0.018  used
   5  WONO     S      15.8  direct     6.089         0.250      -0.010  used
   6  PRAM     P      22.2  direct     4.481        -0.013      -0.010  used
   7  PRAM     S      22.2  direct     7.772         0.058      -0.001  used
   8  WATE     P      34.8  direct     6.490        -0.085       0.003  used
   9  WATE     S      34.8  direct    11.258        -0.069       0.009  used
  10  BARO     P      21.6  direct     4.364         0.052      -0.007  used
  11  BARO     S      21.6  direct     7.568         0.138      -0.008  used

Event e2
           best fit                  fits almost as well
latitude   -7.8600                   0.43 km south to 0.43 km north
longitude  110.3293                  0.29 km west to 0.29 km east
depth      6.00 km                   2.53 to 7.44 km
origin     2027-01-01T00:20:00.088Z  0.08 s earlier to 0.08 s later
The depth is pinned down.
Used 10 of 10 readings, with an RMS residual of 0.034 s. The nearest station is 9.9 km away.

line  station  phase    km  path    travel s  correction s  residual s  status
  12  IMOG     P       9.9  direct     2.231        -0.108      -0.002  used
  13  IMOG     S       9.9  direct     3.868        -0.141       0.015  used
  14  WONO     P      32.3  direct     5.957         0.089      -0.014  used
  15  WONO     S      32.3  direct    10.332         0.250      -0.071  used
  16  PRAM     P      21.5  direct     4.134        -0.013      -0.010  used
  17  PRAM     S      21.5  direct     7.170         0.058       0.054  used
  18  WATE     P      18.9  direct     3.687        -0.085       0.000  used
  19  WATE     S      18.9  direct     6.394        -0.069      -0.023  used
  20  BARO     P      37.9  direct     6.890         0.052       0.039  used
  21  BARO     S      37.9  direct    11.952         0.138      -0.028  used

Event e3
           best fit                  fits almost as well
latitude   -8.0205                   0.42 km south to 0.41 km north
longitude  110.5183                  0.47 km west to 0.48 km east
depth      13.54 km                  12.43 to 14.59 km
origin     2027-01-01T00:30:00.095Z  0.14 s earlier to 0.14 s later
The depth is pinned down.
Used 10 of 10 readings, with an RMS residual of 0.016 s. The nearest station is 11.0 km away.

line  station  phase    km  path    travel s  correction s  residual s  status
  22  IMOG     P      17.5  direct     3.988        -0.108      -0.005  used
  23  IMOG     S      17.5  direct     6.916        -0.141      -0.020  used
  24  WONO     P      11.0  direct     3.191         0.089      -0.015  used
  25  WONO     S      11.0  direct     5.534         0.250       0.041  used
  26  PRAM     P      29.8  direct     5.856        -0.013       0.003  used
  27  PRAM     S      29.8  direct    10.157         0.058       0.000  used
  28  WATE     P      43.6  direct     8.062        -0.085       0.008  used
  29  WATE     S      43.6  direct    13.985        -0.069       0.009  used
  30  BARO     P      12.0  direct     3.272         0.052       0.001  used
  31  BARO     S      12.0  direct     5.674         0.138       0.003  used

Event e4
           best fit                  fits almost as well
latitude   -7.8212                   0.41 km south to 0.42 km north
longitude  110.4692                  0.35 km west to 0.36 km east
depth      8.79 km                   7.58 to 9.89 km
origin     2027-01-01T00:40:00.077Z  0.12 s earlier to 0.11 s later
The depth is pinned down.
Used 10 of 10 readings, with an RMS residual of 0.023 s. The nearest station is 8.0 km away.

line  station  phase    km  path    travel s  correction s  residual s  status
  32  IMOG     P      13.7  direct     3.024        -0.108       0.026  used
  33  IMOG     S      13.7  direct     5.244        -0.141      -0.020  used
  34  WONO     P      21.7  direct     4.292         0.089      -0.028  used
  35  WONO     S      21.7  direct     7.443         0.250       0.000  used
  36  PRAM     P       8.0  direct     2.247        -0.013       0.008  used
  37  PRAM     S       8.0  direct     3.896         0.058      -0.011  used
  38  WATE     P      34.5  direct     6.381        -0.085      -0.004  used
  39  WATE     S      34.5  direct    11.069        -0.069      -0.047  used
  40  BARO     P      34.7  direct     6.409         0.052       0.022  used
  41  BARO     S      34.7  direct    11.116         0.138      -0.022  used

Event e5
           best fit                  fits almost as well
latitude   -7.9324                   0.35 km south to 0.35 km north
longitude  110.5490                  0.47 km west to 0.49 km east
depth      6.31 km                   4.45 to 7.66 km
origin     2027-01-01T00:50:00.023Z  0.11 s earlier to 0.11 s later
The depth is pinned down.
Used 10 of 10 readings, with an RMS residual of 0.009 s. The nearest station is 6.9 km away.

line  station  phase    km  path    travel s  correction s  residual s  status
  42  IMOG     P      17.0  direct     3.398        -0.108      -0.003  used
  43  IMOG     S      17.0  direct     5.892        -0.141       0.006  used
  44  WONO     P       6.9  direct     1.840         0.089      -0.002  used
  45  WONO     S       6.9  direct     3.189         0.250      -0.002  used
  46  PRAM     P      21.0  direct     4.059        -0.013       0.001  used
  47  PRAM     S      21.0  direct     7.039         0.058       0.011  used
  48  WATE     P      43.9  direct     7.901        -0.085       0.001  used
  49  WATE     S      43.9  direct    13.706        -0.069      -0.010  used
  50  BARO     P      21.3  direct     4.099         0.052      -0.003  used
  51  BARO     S      21.3  direct     7.108         0.138       0.022  used

Event e6
           best fit                  fits almost as well
latitude   -7.9010                   0.55 km south to 0.55 km north
longitude  110.2706                  0.37 km west to 0.36 km east
depth      11.54 km                  10.36 to 12.67 km
origin     2027-01-01T01:00:00.083Z  0.12 s earlier to 0.12 s later
The depth is pinned down.
Used 10 of 10 readings, with an RMS residual of 0.038 s. The nearest station is 13.3 km away.

line  station  phase    km  path    travel s  correction s  residual s  status
  52  IMOG     P      13.9  direct     3.298        -0.108      -0.013  used
  53  IMOG     S      13.9  direct     5.718        -0.141       0.000  used
  54  WONO     P      37.2  direct     6.955         0.089       0.062  used
  55  WONO     S      37.2  direct    12.065         0.250       0.072  used
  56  PRAM     P      29.4  direct     5.665        -0.013      -0.025  used
  57  PRAM     S      29.4  direct     9.826         0.058      -0.027  used
  58  WATE     P      13.3  direct     3.210        -0.085       0.022  used
  59  WATE     S      13.3  direct     5.566        -0.069      -0.020  used
  60  BARO     P      39.4  direct     7.278         0.052      -0.053  used
  61  BARO     S      39.4  direct    12.625         0.138       0.004  used

Event e7
           best fit                  fits almost as well
latitude   -7.9925                   0.49 km south to 0.48 km north
longitude  110.4088                  0.41 km west to 0.41 km east
depth      17.10 km                  16.24 to 18.02 km
origin     2027-01-01T01:10:00.092Z  0.09 s earlier to 0.09 s later
The depth is pinned down.
Used 10 of 10 readings, with an RMS residual of 0.031 s. The nearest station is 8.1 km away.

line  station  phase    km  path    travel s  correction s  residual s  status
  62  IMOG     P       8.1  direct     3.372        -0.108      -0.005  used
  63  IMOG     S       8.1  direct     5.848        -0.141       0.002  used
  64  WONO     P      21.5  direct     4.878         0.089      -0.019  used
  65  WONO     S      21.5  direct     8.461         0.250      -0.023  used
  66  PRAM     P      28.1  direct     5.797        -0.013       0.035  used
  67  PRAM     S      28.1  direct    10.056         0.058      -0.025  used
  68  WATE     P      31.5  direct     6.266        -0.085      -0.032  used
  69  WATE     S      31.5  direct    10.870        -0.069       0.067  used
  70  BARO     P      21.2  direct     4.809         0.052       0.007  used
  71  BARO     S      21.2  direct     8.342         0.138       0.038  used

Event e1
           best fit                  fits almost as well
latitude   -7.9501                   0.38 km south to 0.38 km north
longitude  110.4572                  0.33 km west to 0.33 km east
depth      10.49 km                  9.56 to 11.40 km
origin     2027-01-01T00:10:00.082Z  0.10 s earlier to 0.09 s later
The depth is pinned down.
Used 10 of 10 readings, with an RMS residual of 0.010 s. The nearest station is 7.6 km away.

line  station  phase    km  path    travel s  correction s  residual s  status
   2  IMOG     P       7.6  direct     2.397        -0.081       0.002  used
   3  IMOG     S       7.6  direct     4.156        -0.070       0.002  used
   4  WONO     P      16.1  direct     3.527         0.053       0.018  used
   5  WONO     S      16.1  direct     6.116         0.211      -0.019  used
   6  PRAM     P      22.2  direct     4.464        -0.018      -0.007  used
   7  PRAM     S      22.2  direct     7.741         0.074      -0.007  used
   8  WATE     P      34.6  direct     6.444        -0.057       0.002  used
   9  WATE     S      34.6  direct    11.177         0.003      -0.002  used
  10  BARO     P      21.8  direct     4.376         0.018      -0.005  used
  11  BARO     S      21.8  direct     7.589         0.103      -0.014  used

Event e2
           best fit                  fits almost as well
latitude   -7.8593                   0.43 km south to 0.43 km north
longitude  110.3283                  0.29 km west to 0.29 km east
depth      4.51 km                   2.13 to 6.46 km
origin     2027-01-01T00:20:00.117Z  0.14 s earlier to 0.07 s later
The depth is pinned down.
Warning: no station is close, so the depth leans heavily on the table of speeds.
Used 10 of 10 readings, with an RMS residual of 0.033 s. The nearest station is 10.0 km away.

line  station  phase    km  path    travel s  correction s  residual s  status
  12  IMOG     P      10.0  direct     2.175        -0.081      -0.001  used
  13  IMOG     S      10.0  direct     3.770        -0.070       0.014  used
  14  WONO     P      32.4  direct     5.961         0.053      -0.011  used
  15  WONO     S      32.4  direct    10.340         0.211      -0.067  used
  16  PRAM     P      21.5  direct     4.112        -0.018      -0.010  used
  17  PRAM     S      21.5  direct     7.130         0.074       0.050  used
  18  WATE     P      18.8  direct     3.630        -0.057       0.000  used
  19  WATE     S      18.8  direct     6.295         0.003      -0.024  used
  20  BARO     P      38.1  direct     6.898         0.018       0.037  used
  21  BARO     S      38.1  direct    11.965         0.103      -0.035  used

Event e3
           best fit                  fits almost as well
latitude   -8.0197                   0.41 km south to 0.41 km north
longitude  110.5153                  0.46 km west to 0.47 km east
depth      13.35 km                  12.24 to 14.42 km
origin     2027-01-01T00:30:00.130Z  0.14 s earlier to 0.14 s later
The depth is pinned down.
Used 10 of 10 readings, with an RMS residual of 0.016 s. The nearest station is 11.2 km away.

line  station  phase    km  path    travel s  correction s  residual s  status
  22  IMOG     P      17.2  direct     3.927        -0.081      -0.006  used
  23  IMOG     S      17.2  direct     6.811        -0.070      -0.020  used
  24  WONO     P      11.2  direct     3.193         0.053      -0.016  used
  25  WONO     S      11.2  direct     5.537         0.211       0.042  used
  26  PRAM     P      29.7  direct     5.825        -0.018       0.003  used
  27  PRAM     S      29.7  direct    10.103         0.074       0.003  used
  28  WATE     P      43.3  direct     7.999        -0.057       0.008  used
  29  WATE     S      43.3  direct    13.877         0.003       0.011  used
  30  BARO     P      12.2  direct     3.271         0.018       0.001  used
  31  BARO     S      12.2  direct     5.673         0.103       0.004  used

Event e4
           best fit                  fits almost as well
latitude   -7.8215                   0.40 km south to 0.42 km north
longitude  110.4666                  0.35 km west to 0.36 km east
depth      8.42 km                   7.16 to 9.54 km
origin     2027-01-01T00:40:00.109Z  0.11 s earlier to 0.11 s later
The depth is pinned down.
Used 10 of 10 readings, with an RMS residual of 0.024 s. The nearest station is 8.1 km away.

line  station  phase    km  path    travel s  correction s  residual s  status
  32  IMOG     P      13.5  direct     2.966        -0.081       0.025  used
  33  IMOG     S      13.5  direct     5.143        -0.070      -0.022  used
  34  WONO     P      21.9  direct     4.301         0.053      -0.033  used
  35  WONO     S      21.9  direct     7.459         0.211      -0.009  used
  36  PRAM     P       8.1  direct     2.219        -0.018       0.010  used
  37  PRAM     S       8.1  direct     3.846         0.074      -0.009  used
  38  WATE     P      34.3  direct     6.322        -0.057      -0.005  used
  39  WATE     S      34.3  direct    10.967         0.003      -0.049  used
  40  BARO     P      34.7  direct     6.405         0.018       0.028  used
  41  BARO     S      34.7  direct    11.109         0.103      -0.012  used

Event e5
           best fit                  fits almost as well
latitude   -7.9321                   0.35 km south to 0.35 km north
longitude  110.5462                  0.55 km west to 0.48 km east
depth      5.93 km                   2.48 to 7.38 km
origin     2027-01-01T00:50:00.059Z  0.11 s earlier to 0.11 s later
The depth is pinned down.
Used 10 of 10 readings, with an RMS residual of 0.013 s. The nearest station is 7.2 km away.

line  station  phase    km  path    travel s  correction s  residual s  status
  42  IMOG     P      16.7  direct     3.332        -0.081       0.000  used
  43  IMOG     S      16.7  direct     5.778        -0.070       0.013  used
  44  WONO     P       7.2  direct     1.843         0.053      -0.005  used
  45  WONO     S       7.2  direct     3.194         0.211      -0.004  used
  46  PRAM     P      20.8  direct     4.026        -0.018       0.003  used
  47  PRAM     S      20.8  direct     6.981         0.074       0.016  used
  48  WATE     P      43.6  direct     7.844        -0.057      -0.006  used
  49  WATE     S      43.6  direct    13.607         0.003      -0.018  used
  50  BARO     P      21.3  direct     4.094         0.018      -0.001  used
  51  BARO     S      21.3  direct     7.100         0.103       0.028  used

Event e6
           best fit                  fits almost as well
latitude   -7.9001                   0.55 km south to 0.55 km north
longitude  110.2705                  0.37 km west to 0.36 km east
depth      10.80 km                  9.54 to 11.97 km
origin     2027-01-01T01:00:00.138Z  0.12 s earlier to 0.12 s later
The depth is pinned down.
Used 10 of 10 readings, with an RMS residual of 0.045 s. The nearest station is 13.3 km away.

line  station  phase    km  path    travel s  correction s  residual s  status
  52  IMOG     P      13.9  direct     3.228        -0.081      -0.024  used
  53  IMOG     S      13.9  direct     5.597        -0.070      -0.005  used
  54  WONO     P      37.3  direct     6.931         0.053       0.069  used
  55  WONO     S      37.3  direct    12.022         0.211       0.099  used
  56  PRAM     P      29.3  direct     5.620        -0.018      -0.030  used
  57  PRAM     S      29.3  direct     9.748         0.074      -0.019  used
  58  WATE     P      13.3  direct     3.127        -0.057       0.022  used
  59  WATE     S      13.3  direct     5.423         0.003      -0.004  used
  60  BARO     P      39.4  direct     7.262         0.018      -0.057  used
  61  BARO     S      39.4  direct    12.597         0.103       0.013  used

Event e7
           best fit                  fits almost as well
latitude   -7.9915                   0.48 km south to 0.48 km north
longitude  110.4065                  0.41 km west to 0.41 km east
depth      16.79 km                  15.97 to 17.69 km
origin     2027-01-01T01:10:00.113Z  0.09 s earlier to 0.08 s later
The depth is pinned down.
Used 10 of 10 readings, with an RMS residual of 0.030 s. The nearest station is 7.9 km away.

line  station  phase    km  path    travel s  correction s  residual s  status
  62  IMOG     P       7.9  direct     3.319        -0.081      -0.001  used
  63  IMOG     S       7.9  direct     5.757        -0.070       0.000  used
  64  WONO     P      21.7  direct     4.889         0.053      -0.015  used
  65  WONO     S      21.7  direct     8.480         0.211      -0.024  used
  66  PRAM     P      28.1  direct     5.781        -0.018       0.034  used
  67  PRAM     S      28.1  direct    10.028         0.074      -0.035  used
  68  WATE     P      31.2  direct     6.216        -0.057      -0.032  used
  69  WATE     S      31.2  direct    10.783         0.003       0.061  used
  70  BARO     P      21.5  direct     4.823         0.018       0.006  used
  71  BARO     S      21.5  direct     8.366         0.103       0.028  used

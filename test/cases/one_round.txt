Event e1
           best fit                  fits almost as well
latitude   -7.9511                   0.38 km south to 0.38 km north
longitude  110.4537                  0.33 km west to 0.33 km east
depth      10.26 km                  9.33 to 11.16 km
origin     2027-01-01T00:10:00.073Z  0.09 s earlier to 0.09 s later
The depth is pinned down.
Used 10 of 10 readings, with an RMS residual of 0.037 s. The nearest station is 7.3 km away.

line  station  phase    km  path    travel s  correction s  residual s  status
   2  IMOG     P       7.3  direct     2.335        -0.028       0.010  used
   3  IMOG     S       7.3  direct     4.049        -0.033      -0.038  used
   4  WONO     P      16.4  direct     3.563         0.042       0.012  used
   5  WONO     S      16.4  direct     6.179         0.105       0.003  used
   6  PRAM     P      22.4  direct     4.479        -0.033       0.002  used
   7  PRAM     S      22.4  direct     7.767         0.028      -0.018  used
   8  WATE     P      34.2  direct     6.380         0.029      -0.031  used
   9  WATE     S      34.2  direct    11.066        -0.040       0.101  used
  10  BARO     P      21.9  direct     4.374         1.437      -0.003  used
  11  BARO     S      21.9  direct     7.585         1.558      -0.006  used

Event e2
           best fit                  fits almost as well
latitude   -7.8634                   0.47 km south to 0.52 km north
longitude  110.3264                  0.31 km west to 0.31 km east
depth      5.02 km                   1.93 to 6.77 km
origin     2027-01-01T00:20:00.087Z  0.16 s earlier to 0.07 s later
The depth is pinned down.
Used 9 of 10 readings, with an RMS residual of 0.027 s. The nearest station is 9.9 km away.

line  station  phase    km  path    travel s  correction s  residual s  status
  12  IMOG     P       9.9  direct     2.173        -0.028       0.018  used
  13  IMOG     S       9.9  direct     3.766        -0.033      -0.050  used
  14  WONO     P      32.4  direct     5.972         0.042       0.000  used
  15  WONO     S      32.4  direct    10.358         0.105       0.050  used
  16  PRAM     P      21.9  direct     4.192        -0.033      -0.006  used
  17  PRAM     S      21.9  direct     7.270         0.028      11.895  rejected: disagrees with the rest
  18  WATE     P      18.6  direct     3.607         0.029      -0.002  used
  19  WATE     S      18.6  direct     6.254        -0.040       0.019  used
  20  BARO     P      37.9  direct     6.865         1.437      -0.019  used
  21  BARO     S      37.9  direct    11.909         1.558       0.017  used

Event e3
           best fit                  fits almost as well
latitude   -8.0190                   1.10 km south to 1.06 km north
longitude  110.5115                  1.17 km west to 1.25 km east
depth      13.33 km                  10.26 to 15.70 km
origin     2027-01-01T00:30:00.168Z  0.39 s earlier to 0.41 s later
The depth is pinned down.
Used 10 of 10 readings, with an RMS residual of 0.080 s. The nearest station is 11.6 km away.

line  station  phase    km  path    travel s  correction s  residual s  status
  22  IMOG     P      16.8  direct     3.875        -0.028      -0.155  used
  23  IMOG     S      16.8  direct     6.720        -0.033      -0.076  used
  24  WONO     P      11.6  direct     3.227         0.042      -0.008  used
  25  WONO     S      11.6  direct     5.596         0.105       0.060  used
  26  PRAM     P      29.6  direct     5.807        -0.033       0.007  used
  27  PRAM     S      29.6  direct    10.073         0.028       0.010  used
  28  WATE     P      42.9  direct     7.932         0.029       0.061  used
  29  WATE     S      42.9  direct    13.760        -0.040       0.122  used
  30  BARO     P      12.4  direct     3.292         1.437      -0.087  used
  31  BARO     S      12.4  direct     5.709         1.558       0.065  used

Event e4
           best fit                  fits almost as well
latitude   -7.8219                   0.40 km south to 0.42 km north
longitude  110.4628                  0.35 km west to 0.35 km east
depth      8.63 km                   7.39 to 9.75 km
origin     2027-01-01T00:40:00.066Z  0.12 s earlier to 0.11 s later
The depth is pinned down.
Used 10 of 10 readings, with an RMS residual of 0.042 s. The nearest station is 8.3 km away.

line  station  phase    km  path    travel s  correction s  residual s  status
  32  IMOG     P      13.3  direct     2.941        -0.028      -0.039  used
  33  IMOG     S      13.3  direct     5.099        -0.033       0.008  used
  34  WONO     P      22.1  direct     4.354         0.042       0.018  used
  35  WONO     S      22.1  direct     7.551         0.105       0.009  used
  36  PRAM     P       8.3  direct     2.267        -0.033       0.000  used
  37  PRAM     S       8.3  direct     3.930         0.028       0.006  used
  38  WATE     P      33.8  direct     6.257         0.029      -0.012  used
  39  WATE     S      33.8  direct    10.854        -0.040       0.111  used
  40  BARO     P      34.8  direct     6.423         1.437      -0.015  used
  41  BARO     S      34.8  direct    11.141         1.558       0.056  used

Event e5
           best fit                  fits almost as well
latitude   -7.9328                   0.32 km south to 0.35 km north
longitude  110.5427                  0.71 km west to 0.50 km east
depth      5.73 km                   2.05 to 7.29 km
origin     2027-01-01T00:50:00.081Z  0.11 s earlier to 0.11 s later
The depth is pinned down.
Used 9 of 9 readings, with an RMS residual of 0.037 s. The nearest station is 7.5 km away.

line  station  phase    km  path    travel s  correction s  residual s  status
  42  IMOG     P      16.3  direct     3.262        -0.028      -0.025  used
  43  IMOG     S      16.3  direct     5.656        -0.033       0.076  used
  44  WONO     P       7.5  direct     1.867         0.042      -0.010  used
  45  WONO     S       7.5  direct     3.236         0.105      -0.021  used
  46  PRAM     P      20.8  direct     4.015        -0.033       0.027  used
  47  PRAM     S      20.8  direct     6.962         0.028       0.009  used
  48  WATE     P      43.2  direct     7.780         0.029      -0.030  used
  49  BARO     P      21.3  direct     4.076         1.437       0.006  used
  50  BARO     S      21.3  direct     7.069         1.558       0.062  used

Event e6
           best fit                  fits almost as well
latitude   -7.9052                   0.55 km south to 0.55 km north
longitude  110.2653                  0.39 km west to 0.38 km east
depth      9.82 km                   8.29 to 11.19 km
origin     2027-01-01T01:00:00.124Z  0.12 s earlier to 0.12 s later
The depth is pinned down.
Used 9 of 9 readings, with an RMS residual of 0.058 s. The nearest station is 13.0 km away.

line  station  phase    km  path    travel s  correction s  residual s  status
  51  IMOG     P      14.4  direct     3.209        -0.028      -0.025  used
  52  IMOG     S      14.4  direct     5.565        -0.033       0.004  used
  53  WONO     P      37.7  direct     6.971         0.042       0.023  used
  54  WONO     S      37.7  direct    12.093         0.105       0.138  used
  55  PRAM     P      30.1  direct     5.705        -0.033      -0.036  used
  56  PRAM     S      30.1  direct     9.895         0.028       0.023  used
  57  WATE     P      13.0  direct     2.991         0.029       0.016  used
  58  BARO     P      39.5  direct     7.245         1.437       0.004  used
  59  BARO     S      39.5  direct    12.567         1.558      -0.089  used

Event five
           best fit                  fits almost as well
latitude   -7.9896                   1.39 km south to 1.30 km north
longitude  110.4022                  0.76 km west to 0.72 km east
depth      16.99 km                  16.00 to 18.10 km
origin     2027-01-01T01:10:00.101Z  0.20 s earlier to 0.18 s later
The depth is pinned down.
Used 5 of 5 readings, with an RMS residual of 0.009 s. The nearest station is 7.6 km away.

line  station  phase    km  path    travel s  correction s  residual s  status
  60  IMOG     P       7.6  direct     3.325        -0.028      -0.009  used
  61  IMOG     S       7.6  direct     5.768        -0.033       0.014  used
  62  WONO     P      22.2  direct     4.963         0.042       0.004  used
  63  PRAM     P      28.0  direct     5.783        -0.033      -0.001  used
  64  WATE     S      30.7  direct    10.660        -0.040       0.009  used

Event deep
           best fit                  fits almost as well
latitude   -7.9048                   0.87 km south to 0.87 km north
longitude  110.4356                  0.72 km west to 0.72 km east
depth      40.00 km                  39.42 to 40.00 km
origin     2027-01-01T01:20:00.267Z  0.05 s earlier to 0.08 s later
DEPTH NOT PINNED DOWN: the range reaches the edge of the search, and may go on.
Used 10 of 10 readings, with an RMS residual of 0.071 s. The nearest station is 4.8 km away.

line  station  phase    km  path    travel s  correction s  residual s  status
  65  IMOG     P       4.8  direct     6.385        -0.028      -0.024  used
  66  IMOG     S       4.8  direct    11.119        -0.033       0.017  used
  67  WONO     P      19.6  direct     7.063         0.042      -0.062  used
  68  WONO     S      19.6  direct    12.302         0.105       0.116  used
  69  PRAM     P      18.0  direct     6.950        -0.033       0.007  used
  70  PRAM     S      18.0  direct    12.103         0.028       0.082  used
  71  WATE     P      31.1  direct     7.960         0.029      -0.035  used
  72  WATE     S      31.1  direct    13.869        -0.040       0.134  used
  73  BARO     P      27.3  direct     7.627         1.437       0.009  used
  74  BARO     S      27.3  direct    13.288         1.558       0.078  used

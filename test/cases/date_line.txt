Event line
           best fit                  fits almost as well
latitude   -16.8192                  0.35 km south to 0.35 km north
longitude  -179.9690                 0.36 km west to 0.37 km east
depth      13.58 km                  11.90 to 15.11 km
origin     2027-01-01T00:10:00.034Z  0.15 s earlier to 0.14 s later
The depth is pinned down.
Used 8 of 8 readings, with an RMS residual of 0.031 s. The nearest station is 19.2 km away.

line  station  phase    km  path    travel s  residual s  status
   2  A        P      19.2  direct     4.271      -0.025  used
   3  A        S      19.2  direct     7.407       0.019  used
   4  B        P      19.2  direct     3.921      -0.025  used
   5  B        S      19.2  direct     6.803       0.034  used
   6  C        P      30.2  direct     5.899      -0.003  used
   7  C        S      30.2  direct    10.233       0.053  used
   8  D        P      31.7  direct     5.743       0.033  used
   9  D        S      31.7  direct     9.965      -0.029  used

Event cone
           best fit                  fits almost as well
latitude   -7.5425                   0.32 km south to 0.32 km north
longitude  110.4485                  0.36 km west to 0.35 km east
depth      0.00 km                   0.00 to 0.28 km
origin     2027-01-01T00:09:59.877Z  0.09 s earlier to 0.09 s later
DEPTH NOT PINNED DOWN: the range may go on above the top of the first layer.
Warning: the best fit is at the top of the first layer. Nothing higher was tried.
Used 10 of 10 readings, with an RMS residual of 0.116 s. The nearest station is 0.3 km away.

line  station  phase   km  path    travel s  residual s  status
   2  TOP      P      0.3  direct     0.972      -0.119  used
   3  TOP      S      0.3  direct     1.716      -0.313  used
   4  MID      P      2.8  direct     1.062       0.061  used
   5  MID      S      2.8  direct     1.874      -0.001  used
   6  LOW      P      3.9  direct     1.339       0.045  used
   7  LOW      S      3.9  direct     2.362      -0.019  used
   8  NOR      P      3.6  direct     1.326       0.097  used
   9  NOR      S      3.6  direct     2.340      -0.017  used
  10  EAS      P      3.6  direct     1.281       0.022  used
  11  EAS      S      3.6  direct     2.260      -0.077  used

Event opak-3
NOT LOCATED: fewer than 4 readings are usable.

line  station  phase  km  path  travel s  residual s  status
   2  IMOG     P                                      rejected: too few usable readings
   3  IMOG     S                                      rejected: too few usable readings
   4  WONO     P                                      rejected: too few usable readings
   5  IMOG     P                                      rejected: repeats line 2
   6  WONO     P                                      rejected: repeats line 4
   7  IMOG     S                                      rejected: repeats line 3

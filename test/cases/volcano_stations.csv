station,latitude,longitude,elevation_m
TOP,-7.541,110.446,2900
MID,-7.56,110.43,1500
LOW,-7.57,110.47,1100
NOR,-7.51,110.45,1700
EAS,-7.535,110.48,1400

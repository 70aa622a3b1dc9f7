station,latitude,longitude,elevation_m
IMOG,-7.9210,110.3950,90
WONO,-7.9660,110.6020,210
PRAM,-7.7520,110.4910,160
WATE,-7.8570,110.1580,25
BARO,-8.1250,110.5480,40
PANG,-7.6900,108.6500,15
CIRE,-6.7600,108.4800,180
TUBA,-6.9200,112.0200,75
MALA,-8.1300,112.5700,340

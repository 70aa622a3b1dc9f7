station,latitude,longitude,elevation_m
L0,-7.9,110.2,100
L1,-7.8997,110.3,100
L2,-7.9,110.4,100
L3,-7.8997,110.5,100
L4,-7.9,110.6,100

station,latitude,longitude,elevation_m
A,-16.7,179.9,300
B,-16.95,-179.85,-1800
C,-16.6,180.2,40
D,-17.0,179.8,-2500

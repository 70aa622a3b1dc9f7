event,station,phase,time,error_s
a,IMOG,P,2027-01-01T00:10:02.380Z,0.05
a,IMOG,S,2027-01-01T00:10:04.140Z,0.1
a,WONO,P,2027-01-01T00:10:03.770Z,0.05
a,WONO,S,2027-01-01T00:10:06.570Z,0.1
a,PRAM,P,2027-01-01T00:10:04.510Z,0.05
a,PRAM,S,2027-01-01T00:10:15.800Z,0.1
a,WATE,P,2027-01-01T00:10:06.550Z,0.05
a,WATE,S,2027-01-01T00:10:11.250Z,0.1
a,BARO,P,2027-01-01T00:10:04.390Z,0.05
a,WTAE,S,2027-01-01T00:10:11.000Z,0.1
b,IMOG,P,2027-01-01T00:20:01.620Z,0.05
b,IMOG,S,2027-01-01T00:20:02.800Z,0.1
b,WONO,P,2027-01-01T00:20:04.830Z,0.05

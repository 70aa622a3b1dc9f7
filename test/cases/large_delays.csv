event,station,phase,time,error_s
d1,IMOG,P,2027-01-01T00:10:03.680Z,0.05
d1,IMOG,S,2027-01-01T00:10:05.050Z,0.1
d1,WONO,P,2027-01-01T00:10:02.010Z,0.05
d1,WONO,S,2027-01-01T00:10:04.770Z,0.1
d1,PRAM,P,2027-01-01T00:10:04.780Z,0.05
d1,PRAM,S,2027-01-01T00:10:08.940Z,0.1
d1,WATE,P,2027-01-01T00:10:05.770Z,0.05
d1,WATE,S,2027-01-01T00:10:11.650Z,0.1
d1,BARO,P,2027-01-01T00:10:04.450Z,0.05
d1,BARO,S,2027-01-01T00:10:07.320Z,0.1
d2,IMOG,P,2027-01-01T00:20:03.910Z,0.05
d2,IMOG,S,2027-01-01T00:20:05.350Z,0.1
d2,WONO,P,2027-01-01T00:20:01.490Z,0.05
d2,WONO,S,2027-01-01T00:20:03.910Z,0.1
d2,PRAM,P,2027-01-01T00:20:05.310Z,0.05
d2,PRAM,S,2027-01-01T00:20:09.800Z,0.1
d2,WATE,P,2027-01-01T00:20:06.200Z,0.05
d2,WATE,S,2027-01-01T00:20:12.450Z,0.1
d2,BARO,P,2027-01-01T00:20:03.580Z,0.05
d2,BARO,S,2027-01-01T00:20:05.850Z,0.1
d3,IMOG,P,2027-01-01T00:30:03.950Z,0.05
d3,IMOG,S,2027-01-01T00:30:05.460Z,0.1
d3,WONO,P,2027-01-01T00:30:02.430Z,0.05
d3,WONO,S,2027-01-01T00:30:05.490Z,0.1
d3,PRAM,P,2027-01-01T00:30:02.240Z,0.05
d3,PRAM,S,2027-01-01T00:30:04.520Z,0.1
d3,WATE,P,2027-01-01T00:30:05.750Z,0.05
d3,WATE,S,2027-01-01T00:30:11.640Z,0.1
d3,BARO,P,2027-01-01T00:30:06.360Z,0.05
d3,BARO,S,2027-01-01T00:30:10.580Z,0.1
d4,IMOG,P,2027-01-01T00:40:03.060Z,0.05
d4,IMOG,S,2027-01-01T00:40:03.930Z,0.1
d4,WONO,P,2027-01-01T00:40:03.580Z,0.05
d4,WONO,S,2027-01-01T00:40:07.510Z,0.1
d4,PRAM,P,2027-01-01T00:40:02.600Z,0.05
d4,PRAM,S,2027-01-01T00:40:05.090Z,0.1
d4,WATE,P,2027-01-01T00:40:04.080Z,0.05
d4,WATE,S,2027-01-01T00:40:08.760Z,0.1
d4,BARO,P,2027-01-01T00:40:06.810Z,0.05
d4,BARO,S,2027-01-01T00:40:11.370Z,0.1
d5,IMOG,P,2027-01-01T00:50:02.970Z,0.05
d5,IMOG,S,2027-01-01T00:50:03.790Z,0.1
d5,WONO,P,2027-01-01T00:50:04.400Z,0.05
d5,WONO,S,2027-01-01T00:50:08.950Z,0.1
d5,PRAM,P,2027-01-01T00:50:05.130Z,0.05
d5,PRAM,S,2027-01-01T00:50:09.570Z,0.1
d5,WATE,P,2027-01-01T00:50:03.020Z,0.05
d5,WATE,S,2027-01-01T00:50:07.020Z,0.1
d5,BARO,P,2027-01-01T00:50:06.260Z,0.05
d5,BARO,S,2027-01-01T00:50:10.420Z,0.1
d6,IMOG,P,2027-01-01T01:00:02.300Z,0.05
d6,IMOG,S,2027-01-01T01:00:02.610Z,0.1
d6,WONO,P,2027-01-01T01:00:04.150Z,0.05
d6,WONO,S,2027-01-01T01:00:08.500Z,0.1
d6,PRAM,P,2027-01-01T01:00:04.620Z,0.05
d6,PRAM,S,2027-01-01T01:00:08.700Z,0.1
d6,WATE,P,2027-01-01T01:00:02.820Z,0.05
d6,WATE,S,2027-01-01T01:00:06.530Z,0.1
d6,BARO,P,2027-01-01T01:00:06.190Z,0.05
d6,BARO,S,2027-01-01T01:00:10.360Z,0.1
mixed,IMOG,P,2027-01-01T01:09:58.480Z,0.05
mixed,IMOG,S,2027-01-01T01:10:04.830Z,0.1
mixed,WONO,P,2027-01-01T01:10:01.790Z,0.05
mixed,WONO,S,2027-01-01T01:10:06.180Z,0.1
mixed,PRAM,P,2027-01-01T01:10:04.090Z,0.05
mixed,PRAM,S,2027-01-01T01:10:09.840Z,0.1
mixed,WATE,P,2027-01-01T01:10:02.660Z,0.05
mixed,WATE,S,2027-01-01T01:10:16.870Z,0.1
mixed,BARO,P,2027-01-01T01:10:05.480Z,0.05
mixed,BARO,S,2027-01-01T01:10:09.650Z,0.1

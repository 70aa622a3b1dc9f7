event,station,phase,time,error_s
e1,IMOG,P,2027-01-01T00:10:02.390Z,0.05
e1,IMOG,S,2027-01-01T00:10:04.050Z,0.1
e1,WONO,P,2027-01-01T00:10:03.690Z,0.05
e1,WONO,S,2027-01-01T00:10:06.360Z,0.1
e1,PRAM,P,2027-01-01T00:10:04.520Z,0.05
e1,PRAM,S,2027-01-01T00:10:07.850Z,0.1
e1,WATE,P,2027-01-01T00:10:06.450Z,0.05
e1,WATE,S,2027-01-01T00:10:11.200Z,0.1
e1,BARO,P,2027-01-01T00:10:05.880Z,0.05
e1,BARO,S,2027-01-01T00:10:09.210Z,0.1
e2,IMOG,P,2027-01-01T00:20:02.250Z,0.05
e2,IMOG,S,2027-01-01T00:20:03.770Z,0.1
e2,WONO,P,2027-01-01T00:20:06.100Z,0.05
e2,WONO,S,2027-01-01T00:20:10.600Z,0.1
e2,PRAM,P,2027-01-01T00:20:04.240Z,0.05
e2,PRAM,S,2027-01-01T00:20:19.280Z,0.1
e2,WATE,P,2027-01-01T00:20:03.720Z,0.05
e2,WATE,S,2027-01-01T00:20:06.320Z,0.1
e2,BARO,P,2027-01-01T00:20:08.370Z,0.05
e2,BARO,S,2027-01-01T00:20:13.570Z,0.1
e3,IMOG,P,2027-01-01T00:30:03.860Z,0.2
e3,IMOG,S,2027-01-01T00:30:06.780Z,0.2
e3,WONO,P,2027-01-01T00:30:03.430Z,0.2
e3,WONO,S,2027-01-01T00:30:05.930Z,0.2
e3,PRAM,P,2027-01-01T00:30:05.950Z,0.2
e3,PRAM,S,2027-01-01T00:30:10.280Z,0.2
e3,WATE,P,2027-01-01T00:30:08.190Z,0.2
e3,WATE,S,2027-01-01T00:30:14.010Z,0.2
e3,BARO,P,2027-01-01T00:30:04.810Z,0.2
e3,BARO,S,2027-01-01T00:30:07.500Z,0.2
e4,IMOG,P,2027-01-01T00:40:02.940Z,0.05
e4,IMOG,S,2027-01-01T00:40:05.140Z,0.1
e4,WONO,P,2027-01-01T00:40:04.480Z,0.05
e4,WONO,S,2027-01-01T00:40:07.730Z,0.1
e4,PRAM,P,2027-01-01T00:40:02.300Z,0.05
e4,PRAM,S,2027-01-01T00:40:04.030Z,0.1
e4,WATE,P,2027-01-01T00:40:06.340Z,0.05
e4,WATE,S,2027-01-01T00:40:10.990Z,0.1
e4,BARO,P,2027-01-01T00:40:07.910Z,0.05
e4,BARO,S,2027-01-01T00:40:12.820Z,0.1
e5,IMOG,P,2027-01-01T00:50:03.290Z,0.05
e5,IMOG,S,2027-01-01T00:50:05.780Z,0.1
e5,WONO,P,2027-01-01T00:50:01.980Z,0.05
e5,WONO,S,2027-01-01T00:50:03.400Z,0.1
e5,PRAM,P,2027-01-01T00:50:04.090Z,0.05
e5,PRAM,S,2027-01-01T00:50:07.080Z,0.1
e5,WATE,P,2027-01-01T00:50:07.860Z,0.05
e5,BARO,P,2027-01-01T00:50:05.600Z,0.05
e5,BARO,S,2027-01-01T00:50:08.770Z,0.1
e6,IMOG,P,2027-01-01T01:00:03.280Z,0.05
e6,IMOG,S,2027-01-01T01:00:05.660Z,0.1
e6,WONO,P,2027-01-01T01:00:07.160Z,0.05
e6,WONO,S,2027-01-01T01:00:12.460Z,0.1
e6,PRAM,P,2027-01-01T01:00:05.760Z,0.05
e6,PRAM,S,2027-01-01T01:00:10.070Z,0.1
e6,WATE,P,2027-01-01T01:00:03.160Z,0.05
e6,BARO,P,2027-01-01T01:00:08.810Z,0.05
e6,BARO,S,2027-01-01T01:00:14.160Z,0.1
five,IMOG,P,2027-01-01T01:10:03.390Z,0.05
five,IMOG,S,2027-01-01T01:10:05.850Z,0.1
five,WONO,P,2027-01-01T01:10:05.110Z,0.05
five,PRAM,P,2027-01-01T01:10:05.850Z,0.05
five,WATE,S,2027-01-01T01:10:10.730Z,0.1
deep,IMOG,P,2027-01-01T01:20:06.600Z,0.05
deep,IMOG,S,2027-01-01T01:20:11.370Z,0.1
deep,WONO,P,2027-01-01T01:20:07.310Z,0.05
deep,WONO,S,2027-01-01T01:20:12.790Z,0.1
deep,PRAM,P,2027-01-01T01:20:07.190Z,0.05
deep,PRAM,S,2027-01-01T01:20:12.480Z,0.1
deep,WATE,P,2027-01-01T01:20:08.220Z,0.05
deep,WATE,S,2027-01-01T01:20:14.230Z,0.1
deep,BARO,P,2027-01-01T01:20:09.340Z,0.05
deep,BARO,S,2027-01-01T01:20:15.190Z,0.1

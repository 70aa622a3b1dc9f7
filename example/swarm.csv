event,station,phase,time,error_s
e1,IMOG,P,2027-01-01T00:10:02.400Z,0.05
e1,IMOG,S,2027-01-01T00:10:04.170Z,0.1
e1,WONO,P,2027-01-01T00:10:03.680Z,0.05
e1,WONO,S,2027-01-01T00:10:06.390Z,0.1
e1,PRAM,P,2027-01-01T00:10:04.520Z,0.05
e1,PRAM,S,2027-01-01T00:10:07.890Z,0.1
e1,WATE,P,2027-01-01T00:10:06.470Z,0.05
e1,WATE,S,2027-01-01T00:10:11.260Z,0.1
e1,BARO,P,2027-01-01T00:10:04.470Z,0.05
e1,BARO,S,2027-01-01T00:10:07.760Z,0.1
e2,IMOG,P,2027-01-01T00:20:02.210Z,0.05
e2,IMOG,S,2027-01-01T00:20:03.830Z,0.1
e2,WONO,P,2027-01-01T00:20:06.120Z,0.05
e2,WONO,S,2027-01-01T00:20:10.600Z,0.1
e2,PRAM,P,2027-01-01T00:20:04.200Z,0.05
e2,PRAM,S,2027-01-01T00:20:07.370Z,0.1
e2,WATE,P,2027-01-01T00:20:03.690Z,0.05
e2,WATE,S,2027-01-01T00:20:06.390Z,0.1
e2,BARO,P,2027-01-01T00:20:07.070Z,0.05
e2,BARO,S,2027-01-01T00:20:12.150Z,0.1
e3,IMOG,P,2027-01-01T00:30:03.970Z,0.05
e3,IMOG,S,2027-01-01T00:30:06.850Z,0.1
e3,WONO,P,2027-01-01T00:30:03.360Z,0.05
e3,WONO,S,2027-01-01T00:30:05.920Z,0.1
e3,PRAM,P,2027-01-01T00:30:05.940Z,0.05
e3,PRAM,S,2027-01-01T00:30:10.310Z,0.1
e3,WATE,P,2027-01-01T00:30:08.080Z,0.05
e3,WATE,S,2027-01-01T00:30:14.020Z,0.1
e3,BARO,P,2027-01-01T00:30:03.420Z,0.05
e3,BARO,S,2027-01-01T00:30:05.910Z,0.1
e4,IMOG,P,2027-01-01T00:40:03.020Z,0.05
e4,IMOG,S,2027-01-01T00:40:05.160Z,0.1
e4,WONO,P,2027-01-01T00:40:04.430Z,0.05
e4,WONO,S,2027-01-01T00:40:07.770Z,0.1
e4,PRAM,P,2027-01-01T00:40:02.320Z,0.05
e4,PRAM,S,2027-01-01T00:40:04.020Z,0.1
e4,WATE,P,2027-01-01T00:40:06.370Z,0.05
e4,WATE,S,2027-01-01T00:40:11.030Z,0.1
e4,BARO,P,2027-01-01T00:40:06.560Z,0.05
e4,BARO,S,2027-01-01T00:40:11.310Z,0.1
e5,IMOG,P,2027-01-01T00:50:03.310Z,0.05
e5,IMOG,S,2027-01-01T00:50:05.780Z,0.1
e5,WONO,P,2027-01-01T00:50:01.950Z,0.05
e5,WONO,S,2027-01-01T00:50:03.460Z,0.1
e5,PRAM,P,2027-01-01T00:50:04.070Z,0.05
e5,PRAM,S,2027-01-01T00:50:07.130Z,0.1
e5,WATE,P,2027-01-01T00:50:07.840Z,0.05
e5,WATE,S,2027-01-01T00:50:13.650Z,0.1
e5,BARO,P,2027-01-01T00:50:04.170Z,0.05
e5,BARO,S,2027-01-01T00:50:07.290Z,0.1
e6,IMOG,P,2027-01-01T01:00:03.260Z,0.05
e6,IMOG,S,2027-01-01T01:00:05.660Z,0.1
e6,WONO,P,2027-01-01T01:00:07.190Z,0.05
e6,WONO,S,2027-01-01T01:00:12.470Z,0.1
e6,PRAM,P,2027-01-01T01:00:05.710Z,0.05
e6,PRAM,S,2027-01-01T01:00:09.940Z,0.1
e6,WATE,P,2027-01-01T01:00:03.230Z,0.05
e6,WATE,S,2027-01-01T01:00:05.560Z,0.1
e6,BARO,P,2027-01-01T01:00:07.360Z,0.05
e6,BARO,S,2027-01-01T01:00:12.850Z,0.1
e7,IMOG,P,2027-01-01T01:10:03.350Z,0.05
e7,IMOG,S,2027-01-01T01:10:05.800Z,0.1
e7,WONO,P,2027-01-01T01:10:05.040Z,0.05
e7,WONO,S,2027-01-01T01:10:08.780Z,0.1
e7,PRAM,P,2027-01-01T01:10:05.910Z,0.05
e7,PRAM,S,2027-01-01T01:10:10.180Z,0.1
e7,WATE,P,2027-01-01T01:10:06.240Z,0.05
e7,WATE,S,2027-01-01T01:10:10.960Z,0.1
e7,BARO,P,2027-01-01T01:10:04.960Z,0.05
e7,BARO,S,2027-01-01T01:10:08.610Z,0.1

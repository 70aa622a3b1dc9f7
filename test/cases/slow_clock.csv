event,station,phase,time,error_s
a,IMOG,P,2027-01-01T00:10:03.690Z,0.05
a,IMOG,S,2027-01-01T00:10:06.410Z,0.1
a,WONO,P,2027-01-01T00:10:01.930Z,0.05
a,WONO,S,2027-01-01T00:10:03.440Z,0.1
a,PRAM,P,2027-01-01T00:10:04.980Z,0.05
a,PRAM,S,2027-01-01T00:10:08.520Z,0.1
a,WATE,P,2027-01-01T00:09:08.170Z,0.05
a,WATE,S,2027-01-01T00:09:14.130Z,0.1
a,BARO,P,2027-01-01T00:10:03.300Z,0.05
a,BARO,S,2027-01-01T00:10:05.810Z,0.1

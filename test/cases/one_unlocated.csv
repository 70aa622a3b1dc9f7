event,station,phase,time,error_s
a,IMOG,P,2027-01-01T00:10:01.690Z,0.05
a,IMOG,S,2027-01-01T00:10:02.850Z,0.1
a,WONO,P,2027-01-01T00:10:04.190Z,0.05
a,WONO,S,2027-01-01T00:10:07.310Z,0.1
a,PRAM,P,2027-01-01T00:10:03.670Z,0.05
a,PRAM,S,2027-01-01T00:10:06.380Z,0.1
a,WATE,P,2027-01-01T00:10:05.480Z,0.05
a,WATE,S,2027-01-01T00:10:09.460Z,0.1
b,IMOG,P,2027-01-01T00:20:02.500Z,0.05
b,WONO,P,2027-01-01T00:20:02.750Z,0.05
b,PRAM,P,2027-01-01T00:20:03.300Z,0.05

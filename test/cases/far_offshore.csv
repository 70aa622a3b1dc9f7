event,station,phase,time,error_s
far,WATE,P,2027-01-01T00:10:08.900Z,0.05
far,WATE,S,2027-01-01T00:10:15.500Z,0.1
far,PANG,P,2027-01-01T00:10:28.400Z,0.05
far,PANG,S,2027-01-01T00:10:49.820Z,0.1
far,CIRE,P,2027-01-01T00:10:37.290Z,0.05
far,CIRE,S,2027-01-01T00:11:05.740Z,0.1
far,TUBA,P,2027-01-01T00:10:36.960Z,0.05
far,TUBA,S,2027-01-01T00:11:05.130Z,0.1
far,MALA,P,2027-01-01T00:10:38.170Z,0.05
far,MALA,S,2027-01-01T00:11:07.250Z,0.1

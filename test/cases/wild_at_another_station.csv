event,station,phase,time,error_s
deep,PRAM,P,2027-01-06T08:14:15.74Z,0.05
deep,IMOG,P,2027-01-06T08:14:13.04Z,0.05
deep,WONO,P,2027-01-06T08:14:16.08Z,0.05
deep,WONO,S,2027-01-06T08:14:25.57Z,0.1
deep,BARO,P,2027-01-06T08:14:16.20Z,0.05
deep,WATE,P,2027-01-06T08:14:14.45Z,0.05

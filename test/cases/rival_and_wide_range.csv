event,station,phase,time,error_s
wide,BARO,P,2027-01-06T08:14:13.12Z,0.05
wide,BARO,S,2027-01-06T08:14:13.22Z,0.1
wide,WONO,P,2027-01-06T08:14:13.51Z,0.05
wide,WONO,S,2027-01-06T08:14:16.12Z,0.1
wide,IMOG,P,2027-01-06T08:14:14.59Z,0.05
wide,IMOG,S,2027-01-06T08:14:17.90Z,0.1

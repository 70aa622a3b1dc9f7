event,station,phase,time,error_s
clear,PRAM,P,2027-01-06T08:14:13.68Z,0.05
clear,PRAM,S,2027-01-06T08:14:16.23Z,0.1
clear,WATE,P,2027-01-06T08:14:12.70Z,0.05
clear,WATE,S,2027-01-06T08:14:23.52Z,0.1
clear,WONO,P,2027-01-06T08:14:14.39Z,0.05
clear,WONO,S,2027-01-06T08:14:17.63Z,0.1

event,station,phase,time,error_s
both,WATE,P,2027-01-06T08:14:15.61Z,0.05
both,WATE,S,2027-01-06T08:14:19.74Z,0.1
both,PRAM,P,2027-01-06T08:14:14.58Z,0.05
both,PRAM,S,2027-01-06T08:14:27.89Z,0.1
both,IMOG,P,2027-01-06T08:14:14.18Z,0.05
both,IMOG,S,2027-01-06T08:14:17.28Z,0.1
both,WONO,P,2027-01-06T08:14:16.19Z,0.05
both,WONO,S,2027-01-06T08:14:20.77Z,0.1

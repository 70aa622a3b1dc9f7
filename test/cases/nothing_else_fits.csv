event,station,phase,time,error_s
far,PRAM,P,2027-01-06T08:14:13.77Z,0.05
far,WATE,P,2027-01-06T08:14:17.31Z,0.05
far,WATE,S,2027-01-06T08:14:22.67Z,0.1
far,BARO,P,2027-01-06T08:14:17.18Z,0.05
far,IMOG,P,2027-01-06T08:14:14.64Z,0.05
far,IMOG,S,2027-01-06T08:14:28.09Z,0.1

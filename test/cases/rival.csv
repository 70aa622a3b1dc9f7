event,station,phase,time,error_s
doubt,IMOG,P,2027-01-06T08:14:13.80Z,0.05
doubt,WATE,P,2027-01-06T08:14:16.47Z,0.05
doubt,WONO,P,2027-01-06T08:14:15.39Z,0.05
doubt,WONO,S,2027-01-06T08:14:22.33Z,0.1
doubt,BARO,P,2027-01-06T08:14:14.18Z,0.05
doubt,PRAM,P,2027-01-06T08:14:17.02Z,0.05

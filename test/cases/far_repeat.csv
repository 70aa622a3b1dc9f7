event,station,phase,time,error_s
opak-3,IMOG,P,2027-01-07T23:25:23.70Z,0.05
opak-3,IMOG,S,2027-01-07T23:25:25.83Z,0.1
opak-3,WONO,P,2027-01-07T23:25:24.64Z,0.05
opak-3,IMOG,P,2027-01-07T23:26:23.700Z,0.05
opak-3,WONO,P,2027-01-07T23:24:24.639Z,0.05
opak-3,IMOG,S,2027-03-07T23:25:25.83Z,0.1

event,station,phase,time,error_s
four,WTAE,P,2027-01-06T08:14:16.61Z,0.05
four,IMOG,P,2027-01-06T08:14:12.52Z,0.05
four,IMOG,S,2027-01-06T08:14:14.38Z,0.1
four,BARO,P,2027-01-06T08:14:15.16Z,0.05
four,BARO,S,2027-01-06T08:14:15.90Z,0.1
four,WATE,P,2027-01-06T08:14:16.60Z,0.05
four,WATE,S,2027-01-06T08:14:21.41Z,0.1
four,WONO,P,2027-01-06T08:14:13.32Z,0.05
four,WONO,S,2027-01-06T08:14:15.82Z,0.1

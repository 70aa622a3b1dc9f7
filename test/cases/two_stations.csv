event,station,phase,time,error_s
pair,IMOG,P,2027-01-01T00:10:02.240Z,0.05
pair,IMOG,S,2027-01-01T00:10:03.890Z,0.1
pair,WONO,P,2027-01-01T00:10:03.360Z,0.05
pair,WONO,S,2027-01-01T00:10:05.830Z,0.1

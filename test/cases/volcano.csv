event,station,phase,time,error_s
cone,TOP,P,2027-01-01T00:10:00.730Z,0.05
cone,TOP,S,2027-01-01T00:10:01.280Z,0.1
cone,MID,P,2027-01-01T00:10:01.000Z,0.05
cone,MID,S,2027-01-01T00:10:01.750Z,0.1
cone,LOW,P,2027-01-01T00:10:01.260Z,0.05
cone,LOW,S,2027-01-01T00:10:02.220Z,0.1
cone,NOR,P,2027-01-01T00:10:01.300Z,0.05
cone,NOR,S,2027-01-01T00:10:02.200Z,0.1
cone,EAS,P,2027-01-01T00:10:01.180Z,0.05
cone,EAS,S,2027-01-01T00:10:02.060Z,0.1

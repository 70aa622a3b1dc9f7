time,phase,station,event,error_s,note
2027-01-01T07:10:02.430+07:00,P,IMOG,e
2027-01-01T07:10:04.210+07:00,S,IMOG,e,,"weak, late"
2027-01-01T07:10:03.380+07:00,P,WONO,e
2027-01-01T07:10:05.800+07:00,S,WONO,e
2027-01-01T07:10:04.000+07:00,P,PRAM,e
2027-01-01T07:10:07.060+07:00,S,PRAM,e

2027-01-01T07:10:06.000+07:00,Pn,WATE,e
2027-01-01T07:10:06,P,WATE,e
2027-01-01T07:10:11.000+07:00,S,WATE,e,0
2027-01-01T07:10:04.000+07:00,P,BARO,e,0.1,a,b
2027-01-01T07:10:07.000+07:00,S,BARO,

phase,station,note,correction_s
P,IMOG,limestone,-0.12
S,IMOG,,-0.21
P,WONO,ash,0.25
S,WONO,,0.4306
S,BARO,,0.3

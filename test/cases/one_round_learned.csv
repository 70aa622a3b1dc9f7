station,phase,correction_s,readings
IMOG,P,-0.028,6
IMOG,S,-0.033,6
WONO,P,0.042,6
WONO,S,0.105,6
PRAM,P,-0.033,6
PRAM,S,0.028,5
WATE,P,0.029,6
WATE,S,-0.040,4
BARO,P,1.437,6
BARO,S,1.558,6

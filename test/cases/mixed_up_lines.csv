mixed,IMOG,P,2027-01-01T01:20:03.810Z,0.05
mixed,IMOG,S,2027-01-01T01:20:02.080Z,0.1
mixed,WONO,P,2027-01-01T01:20:02.660Z,0.05
mixed,WONO,S,2027-01-01T01:20:06.950Z,0.1
mixed,PRAM,P,2027-01-01T01:20:03.000Z,0.05
mixed,PRAM,S,2027-01-01T01:20:07.780Z,0.1
mixed,WATE,P,2027-01-01T01:20:06.740Z,0.05
mixed,WATE,S,2027-01-01T01:20:10.010Z,0.1
mixed,BARO,P,2027-01-01T01:20:02.510Z,0.05
mixed,BARO,S,2027-01-01T01:20:08.050Z,0.1

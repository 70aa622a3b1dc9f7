event,station,phase,time,error_s
sea,IMOG,P,2027-01-01T00:20:18.960Z,0.05
sea,IMOG,S,2027-01-01T00:20:32.830Z,0.1
"Opak, ""felt""",IMOG,P,2027-01-01T00:10:01.850Z,0.05
"Opak, ""felt""",IMOG,S,2027-01-01T00:10:03.220Z,0.1
"Opak, ""felt""",WONO,P,2027-01-01T00:10:04.250Z,0.05
"Opak, ""felt""",WONO,S,2027-01-01T00:10:07.340Z,0.1
"Opak, ""felt""",PRAM,P,2027-01-01T00:10:03.710Z,0.05
"Opak, ""felt""",PRAM,S,2027-01-01T00:10:06.470Z,0.1

sea,WATE,P,2027-01-01T00:20:19.290Z,0.05
sea,WATE,S,2027-01-01T00:20:33.490Z,0.1
sea,BARO,P,2027-01-01T00:20:16.780Z,0.05
sea,BARO,S,2027-01-01T00:20:29.070Z,0.1
"Opak, ""felt""",WATE,P,2027-01-01T00:10:05.500Z,0.05
"Opak, ""felt""",WATE,S,2027-01-01T00:10:09.520Z,0.1
"Opak, ""felt""",BARO,P,2027-01-01T00:10:05.410Z,0.05
"Opak, ""felt""",BARO,S,2027-01-01T00:10:09.380Z,0.1
sea,IMOG,P,2027-01-01T00:20:18.960Z,0.05

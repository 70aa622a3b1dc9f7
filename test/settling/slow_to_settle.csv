event,station,phase,time,error_s
q1,IMOG,P,2027-01-01T00:10:05.985Z,1
q1,IMOG,S,2027-01-01T00:10:10.372Z,1
q1,WONO,P,2027-01-01T00:10:04.561Z,1
q1,WONO,S,2027-01-01T00:10:07.911Z,1
q1,PRAM,P,2027-01-01T00:10:02.619Z,1
q1,PRAM,S,2027-01-01T00:10:04.542Z,1
q1,WATE,P,2027-01-01T00:10:07.164Z,1
q1,WATE,S,2027-01-01T00:10:12.428Z,1
q1,BARO,P,2027-01-01T00:10:06.856Z,1
q1,BARO,S,2027-01-01T00:10:11.893Z,1
q2,IMOG,P,2027-01-01T00:20:04.937Z,1
q2,IMOG,S,2027-01-01T00:20:08.553Z,1
q2,WONO,P,2027-01-01T00:20:04.716Z,1
q2,WONO,S,2027-01-01T00:20:08.179Z,1
q2,PRAM,P,2027-01-01T00:20:05.872Z,1
q2,PRAM,S,2027-01-01T00:20:10.185Z,1
q2,WATE,P,2027-01-01T00:20:06.067Z,1
q2,WATE,S,2027-01-01T00:20:10.523Z,1
q2,BARO,P,2027-01-01T00:20:04.370Z,1
q2,BARO,S,2027-01-01T00:20:07.579Z,1
q3,IMOG,P,2027-01-01T00:30:05.557Z,1
q3,IMOG,S,2027-01-01T00:30:09.630Z,1
q3,WONO,P,2027-01-01T00:30:06.685Z,1
q3,WONO,S,2027-01-01T00:30:11.595Z,1
q3,PRAM,P,2027-01-01T00:30:04.579Z,1
q3,PRAM,S,2027-01-01T00:30:07.942Z,1
q3,WATE,P,2027-01-01T00:30:04.191Z,1
q3,WATE,S,2027-01-01T00:30:07.268Z,1
q3,BARO,P,2027-01-01T00:30:07.724Z,1
q3,BARO,S,2027-01-01T00:30:13.398Z,1
q4,IMOG,P,2027-01-01T00:40:06.318Z,1
q4,IMOG,S,2027-01-01T00:40:10.948Z,1
q4,WONO,P,2027-01-01T00:40:03.247Z,1
q4,WONO,S,2027-01-01T00:40:05.632Z,1
q4,PRAM,P,2027-01-01T00:40:04.291Z,1
q4,PRAM,S,2027-01-01T00:40:07.443Z,1
q4,WATE,P,2027-01-01T00:40:08.262Z,1
q4,WATE,S,2027-01-01T00:40:14.336Z,1
q4,BARO,P,2027-01-01T00:40:05.236Z,1
q4,BARO,S,2027-01-01T00:40:09.082Z,1
q5,IMOG,P,2027-01-01T00:50:06.178Z,1
q5,IMOG,S,2027-01-01T00:50:10.707Z,1
q5,WONO,P,2027-01-01T00:50:03.944Z,1
q5,WONO,S,2027-01-01T00:50:06.841Z,1
q5,PRAM,P,2027-01-01T00:50:05.800Z,1
q5,PRAM,S,2027-01-01T00:50:10.063Z,1
q5,WATE,P,2027-01-01T00:50:07.723Z,1
q5,WATE,S,2027-01-01T00:50:13.401Z,1
q5,BARO,P,2027-01-01T00:50:04.199Z,1
q5,BARO,S,2027-01-01T00:50:07.285Z,1
q6,IMOG,P,2027-01-01T01:00:08.004Z,1
q6,IMOG,S,2027-01-01T01:00:13.880Z,1
q6,WONO,P,2027-01-01T01:00:05.086Z,1
q6,WONO,S,2027-01-01T01:00:08.825Z,1
q6,PRAM,P,2027-01-01T01:00:06.947Z,1
q6,PRAM,S,2027-01-01T01:00:12.057Z,1
q6,WATE,P,2027-01-01T01:00:09.201Z,1
q6,WATE,S,2027-01-01T01:00:15.969Z,1
q6,BARO,P,2027-01-01T01:00:05.360Z,1
q6,BARO,S,2027-01-01T01:00:09.301Z,1
q7,IMOG,P,2027-01-01T01:10:06.285Z,1
q7,IMOG,S,2027-01-01T01:10:10.892Z,1
q7,WONO,P,2027-01-01T01:10:03.598Z,1
q7,WONO,S,2027-01-01T01:10:06.239Z,1
q7,PRAM,P,2027-01-01T01:10:02.721Z,1
q7,PRAM,S,2027-01-01T01:10:04.717Z,1
q7,WATE,P,2027-01-01T01:10:08.081Z,1
q7,WATE,S,2027-01-01T01:10:14.019Z,1
q7,BARO,P,2027-01-01T01:10:06.294Z,1
q7,BARO,S,2027-01-01T01:10:10.917Z,1

event,station,phase,time,error_s
q1,IMOG,P,2027-01-01T00:10:03.279Z,0.1
q1,IMOG,S,2027-01-01T00:10:05.684Z,0.1
q1,WONO,P,2027-01-01T00:10:04.357Z,0.1
q1,WONO,S,2027-01-01T00:10:07.556Z,0.1
q1,PRAM,P,2027-01-01T00:10:05.882Z,0.1
q1,PRAM,S,2027-01-01T00:10:10.203Z,0.1
q1,WATE,P,2027-01-01T00:10:06.413Z,0.1
q1,WATE,S,2027-01-01T00:10:11.124Z,0.1
q1,BARO,P,2027-01-01T00:10:03.929Z,0.1
q1,BARO,S,2027-01-01T00:10:06.815Z,0.1
q2,IMOG,P,2027-01-01T00:20:01.939Z,0.1
q2,IMOG,S,2027-01-01T00:20:03.359Z,0.1
q2,WONO,P,2027-01-01T00:20:03.654Z,0.1
q2,WONO,S,2027-01-01T00:20:06.335Z,0.1
q2,PRAM,P,2027-01-01T00:20:03.166Z,0.1
q2,PRAM,S,2027-01-01T00:20:05.490Z,0.1
q2,WATE,P,2027-01-01T00:20:05.942Z,0.1
q2,WATE,S,2027-01-01T00:20:10.306Z,0.1
q2,BARO,P,2027-01-01T00:20:05.222Z,0.1
q2,BARO,S,2027-01-01T00:20:09.056Z,0.1
q3,IMOG,P,2027-01-01T00:30:05.061Z,0.1
q3,IMOG,S,2027-01-01T00:30:08.777Z,0.1
q3,WONO,P,2027-01-01T00:30:03.497Z,0.1
q3,WONO,S,2027-01-01T00:30:06.063Z,0.1
q3,PRAM,P,2027-01-01T00:30:07.091Z,0.1
q3,PRAM,S,2027-01-01T00:30:12.301Z,0.1
q3,WATE,P,2027-01-01T00:30:08.802Z,0.1
q3,WATE,S,2027-01-01T00:30:15.270Z,0.1
q3,BARO,P,2027-01-01T00:30:01.732Z,0.1
q3,BARO,S,2027-01-01T00:30:03.002Z,0.1
q4,IMOG,P,2027-01-01T00:40:05.492Z,0.1
q4,IMOG,S,2027-01-01T00:40:09.525Z,0.1
q4,WONO,P,2027-01-01T00:40:02.893Z,0.1
q4,WONO,S,2027-01-01T00:40:05.016Z,0.1
q4,PRAM,P,2027-01-01T00:40:06.262Z,0.1
q4,PRAM,S,2027-01-01T00:40:10.862Z,0.1
q4,WATE,P,2027-01-01T00:40:09.456Z,0.1
q4,WATE,S,2027-01-01T00:40:16.409Z,0.1
q4,BARO,P,2027-01-01T00:40:03.517Z,0.1
q4,BARO,S,2027-01-01T00:40:06.099Z,0.1
q5,IMOG,P,2027-01-01T00:50:04.331Z,0.1
q5,IMOG,S,2027-01-01T00:50:07.512Z,0.1
q5,WONO,P,2027-01-01T00:50:06.069Z,0.1
q5,WONO,S,2027-01-01T00:50:10.529Z,0.1
q5,PRAM,P,2027-01-01T00:50:04.098Z,0.1
q5,PRAM,S,2027-01-01T00:50:07.108Z,0.1
q5,WATE,P,2027-01-01T00:50:05.634Z,0.1
q5,WATE,S,2027-01-01T00:50:09.774Z,0.1
q5,BARO,P,2027-01-01T00:50:07.459Z,0.1
q5,BARO,S,2027-01-01T00:50:12.942Z,0.1
q6,IMOG,P,2027-01-01T01:00:05.434Z,0.1
q6,IMOG,S,2027-01-01T01:00:09.428Z,0.1
q6,WONO,P,2027-01-01T01:00:05.491Z,0.1
q6,WONO,S,2027-01-01T01:00:09.528Z,0.1
q6,PRAM,P,2027-01-01T01:00:07.101Z,0.1
q6,PRAM,S,2027-01-01T01:00:12.323Z,0.1
q6,WATE,P,2027-01-01T01:00:07.781Z,0.1
q6,WATE,S,2027-01-01T01:00:13.503Z,0.1
q6,BARO,P,2027-01-01T01:00:04.972Z,0.1
q6,BARO,S,2027-01-01T01:00:08.628Z,0.1
q7,IMOG,P,2027-01-01T01:10:04.386Z,0.1
q7,IMOG,S,2027-01-01T01:10:07.607Z,0.1
q7,WONO,P,2027-01-01T01:10:04.176Z,0.1
q7,WONO,S,2027-01-01T01:10:07.244Z,0.1
q7,PRAM,P,2027-01-01T01:10:04.801Z,0.1
q7,PRAM,S,2027-01-01T01:10:08.328Z,0.1
q7,WATE,P,2027-01-01T01:10:07.408Z,0.1
q7,WATE,S,2027-01-01T01:10:12.854Z,0.1
q7,BARO,P,2027-01-01T01:10:05.340Z,0.1
q7,BARO,S,2027-01-01T01:10:09.264Z,0.1
q8,IMOG,P,2027-01-01T01:20:05.174Z,0.1
q8,IMOG,S,2027-01-01T01:20:08.974Z,0.1
q8,WONO,P,2027-01-01T01:20:04.383Z,0.1
q8,WONO,S,2027-01-01T01:20:07.603Z,0.1
q8,PRAM,P,2027-01-01T01:20:07.038Z,0.1
q8,PRAM,S,2027-01-01T01:20:12.211Z,0.1
q8,WATE,P,2027-01-01T01:20:08.326Z,0.1
q8,WATE,S,2027-01-01T01:20:14.449Z,0.1
q8,BARO,P,2027-01-01T01:20:03.446Z,0.1
q8,BARO,S,2027-01-01T01:20:05.977Z,0.1
q9,IMOG,P,2027-01-01T01:30:06.025Z,0.1
q9,IMOG,S,2027-01-01T01:30:10.453Z,0.1
q9,WONO,P,2027-01-01T01:30:08.445Z,0.1
q9,WONO,S,2027-01-01T01:30:14.657Z,0.1
q9,PRAM,P,2027-01-01T01:30:08.074Z,0.1
q9,PRAM,S,2027-01-01T01:30:14.013Z,0.1
q9,WATE,P,2027-01-01T01:30:05.136Z,0.1
q9,WATE,S,2027-01-01T01:30:08.912Z,0.1
q9,BARO,P,2027-01-01T01:30:07.982Z,0.1
q9,BARO,S,2027-01-01T01:30:13.853Z,0.1

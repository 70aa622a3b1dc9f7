event,station,phase,time,error_s
opak-1,IMOG,P,2027-01-07T22:13:22.68Z,0.05
opak-1,IMOG,S,2027-01-07T22:13:24.69Z,0.1
opak-1,WONO,P,2027-01-07T22:13:23.59Z,0.05
opak-1,WONO,S,2027-01-07T22:13:26.28Z,0.1
opak-1,BARO,P,2027-01-07T22:13:24.35Z,0.05
opak-1,BARO,S,2027-01-07T22:13:37.35Z,0.1
opak-1,PRAM,P,2027-01-07T22:13:24.74Z,0.05
opak-1,PRAM,S,2027-01-07T22:13:28.32Z,0.1
opak-1,WATE,P,2027-01-07T22:13:26.58Z,0.05
opak-1,WTAE,S,2027-01-07T22:13:31.47Z,0.1
opak-2,PANG,P,2027-01-07T22:47:10.27Z,0.1
opak-2,CIRE,P,2027-01-07T22:47:16.79Z,0.1
opak-2,TUBA,P,2027-01-07T22:47:11.65Z,0.1
opak-2,MALA,P,2027-01-07T22:47:15.63Z,0.1
opak-3,IMOG,P,2027-01-07T23:25:23.70Z,0.05
opak-3,IMOG,S,2027-01-07T23:25:25.83Z,0.1
opak-3,WONO,P,2027-01-07T23:25:24.64Z,0.05

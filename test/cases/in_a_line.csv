event,station,phase,time,error_s
e0,L0,P,2027-01-01T00:10:06.119Z,0.05
e0,L0,S,2027-01-01T00:10:10.517Z,0.05
e0,L1,P,2027-01-01T00:10:04.919Z,0.05
e0,L1,S,2027-01-01T00:10:08.518Z,0.05
e0,L2,P,2027-01-01T00:10:04.263Z,0.05
e0,L2,S,2027-01-01T00:10:07.531Z,0.05
e0,L3,P,2027-01-01T00:10:04.555Z,0.05
e0,L3,S,2027-01-01T00:10:07.915Z,0.05
e0,L4,P,2027-01-01T00:10:05.583Z,0.05
e0,L4,S,2027-01-01T00:10:09.662Z,0.05
e1,L0,P,2027-01-01T00:10:06.493Z,0.05
e1,L0,S,2027-01-01T00:10:11.299Z,0.05
e1,L1,P,2027-01-01T00:10:05.211Z,0.05
e1,L1,S,2027-01-01T00:10:09.043Z,0.05
e1,L2,P,2027-01-01T00:10:04.430Z,0.05
e1,L2,S,2027-01-01T00:10:07.698Z,0.05
e1,L3,P,2027-01-01T00:10:04.473Z,0.05
e1,L3,S,2027-01-01T00:10:07.656Z,0.05
e1,L4,P,2027-01-01T00:10:05.240Z,0.05
e1,L4,S,2027-01-01T00:10:09.084Z,0.05
e2,L0,P,2027-01-01T00:10:06.664Z,0.05
e2,L0,S,2027-01-01T00:10:11.544Z,0.05
e2,L1,P,2027-01-01T00:10:05.327Z,0.05
e2,L1,S,2027-01-01T00:10:09.239Z,0.05
e2,L2,P,2027-01-01T00:10:04.486Z,0.05
e2,L2,S,2027-01-01T00:10:07.741Z,0.05
e2,L3,P,2027-01-01T00:10:04.409Z,0.05
e2,L3,S,2027-01-01T00:10:07.698Z,0.05
e2,L4,P,2027-01-01T00:10:05.122Z,0.05
e2,L4,S,2027-01-01T00:10:08.837Z,0.05

event,station,phase,time,error_s
line,A,P,2027-01-01T00:10:04.280Z,0.05
line,A,S,2027-01-01T00:10:07.460Z,0.1
line,B,P,2027-01-01T00:10:03.930Z,0.05
line,B,S,2027-01-01T00:10:06.870Z,0.1
line,C,P,2027-01-01T00:10:05.930Z,0.05
line,C,S,2027-01-01T00:10:10.320Z,0.1
line,D,P,2027-01-01T00:10:05.810Z,0.05
line,D,S,2027-01-01T00:10:09.970Z,0.1

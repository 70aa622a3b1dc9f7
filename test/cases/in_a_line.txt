event,origin,latitude,longitude,depth_km,depth_from_km,depth_to_km,pinned,warnings,rms_s,used_lines,rejected_lines,south_km,north_km,west_km,east_km
e0,2027-01-01T00:09:59.994Z,-7.6948,110.4200,2.91,1.55,17.06,no,1,0.030,2 3 4 5 6 7 8 9 10 11,,45.61,0.61,0.26,0.26
e1,2027-01-01T00:10:00.014Z,-7.7014,110.4493,8.72,1.76,17.32,no,1,0.018,12 13 14 15 16 17 18 19 20 21,,45.01,1.40,0.30,0.28
e2,2027-01-01T00:10:00.012Z,-8.0640,110.4601,15.91,2.13,17.92,no,0,0.027,22 23 24 25 26 27 28 29 30 31,,5.17,41.34,0.31,0.33

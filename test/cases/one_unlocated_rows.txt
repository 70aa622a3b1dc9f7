event,origin,latitude,longitude,depth_km,depth_from_km,depth_to_km,pinned,warnings,rms_s,used_lines,rejected_lines,south_km,north_km,west_km,east_km
a,2027-01-01T00:10:00.002Z,-7.9001,110.4196,7.96,7.14,8.76,yes,0,0.022,2 3 4 5 6 7 8 9,,0.51,0.50,0.32,0.32

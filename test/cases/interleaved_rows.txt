event,origin,latitude,longitude,depth_km,depth_from_km,depth_to_km,pinned,warnings,rms_s,used_lines,rejected_lines,south_km,north_km,west_km,east_km
sea,2027-01-01T00:20:00.102Z,-8.9138,110.1008,20.65,0.00,23.19,no,1,0.004,2 3 11 12 13 14,19,1.32,9.47,3.20,3.08
"Opak, ""felt""",2027-01-01T00:09:59.978Z,-7.8994,110.4198,9.23,8.50,9.97,yes,0,0.016,4 5 6 7 8 9 15 16 17 18,,0.37,0.37,0.32,0.32

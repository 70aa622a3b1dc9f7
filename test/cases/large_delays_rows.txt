event,origin,latitude,longitude,depth_km,depth_from_km,depth_to_km,pinned,warnings,rms_s,used_lines,rejected_lines,south_km,north_km,west_km,east_km
d1,2027-01-01T00:09:59.143Z,-7.9666,110.4923,17.82,15.99,19.78,yes,1,0.124,2 3 4 5 6 7 8 9 10 11,,0.90,0.89,0.94,0.98
d2,2027-01-01T00:19:59.098Z,-8.0118,110.5028,16.42,15.66,17.48,yes,0,0.027,12 13 16 17 18 19 20 21,14 15,0.51,0.51,0.61,0.63
d3,2027-01-01T00:29:59.017Z,-7.8138,110.5176,13.83,12.43,15.19,yes,0,0.092,22 23 24 25 26 27 28 29 30 31,,0.71,0.74,0.68,0.70
d4,2027-01-01T00:39:59.155Z,-7.8176,110.4155,12.93,11.98,13.86,yes,0,0.014,32 33 34 35 36 37 38 39 40 41,,0.44,0.45,0.35,0.35
d5,2027-01-01T00:49:59.209Z,-7.9364,110.3252,15.02,14.06,15.97,yes,0,0.065,42 43 44 45 46 47 48 49 50 51,,0.53,0.53,0.38,0.38
d6,2027-01-01T00:59:59.339Z,-7.9200,110.3337,10.32,9.07,11.55,yes,0,0.096,52 53 54 55 56 57 58 59 60 61,,0.66,0.65,0.46,0.46
mixed,2027-01-01T01:09:59.111Z,-7.9392,110.4305,0.00,0.00,94.66,no,2,3.046,62 63 64 65 66 67 68 69 70 71,,39.18,48.22,24.84,51.40

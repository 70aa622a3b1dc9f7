event,origin,latitude,longitude,depth_km,depth_from_km,depth_to_km,pinned,warnings,rms_s,used_lines,rejected_lines,south_km,north_km,west_km,east_km
q1,2027-01-01T00:10:00.392Z,-7.7956,110.5140,13.43,0.00,24.49,no,0,0.002,2 3 4 5 6 7 8 9 10 11,,6.53,8.90,5.41,7.82
q2,2027-01-01T00:20:00.432Z,-8.0079,110.4110,14.33,0.00,27.41,no,0,0.013,12 13 14 15 16 17 18 19 20 21,,6.52,5.91,5.24,5.51
q3,2027-01-01T00:30:00.390Z,-7.8235,110.3266,16.59,0.00,29.52,no,0,0.038,22 23 24 25 26 27 28 29 30 31,,7.19,8.60,5.47,4.68
q4,2027-01-01T00:40:00.406Z,-7.8965,110.5748,15.48,0.00,27.50,no,0,0.017,32 33 34 35 36 37 38 39 40 41,,5.53,6.55,6.50,10.02
q5,2027-01-01T00:50:00.409Z,-7.9979,110.5158,19.67,0.16,32.30,no,0,0.011,42 43 44 45 46 47 48 49 50 51,,7.08,6.20,6.42,8.42
q6,2027-01-01T01:00:00.374Z,-8.0069,110.5810,29.71,17.37,42.09,no,0,0.021,52 53 54 55 56 57 58 59 60 61,,9.09,8.27,8.67,11.57
q7,2027-01-01T01:10:00.395Z,-7.8156,110.5750,9.17,0.00,21.33,no,0,0.012,62 63 64 65 66 67 68 69 70 71,,6.05,7.62,6.89,8.63

event,origin,latitude,longitude,depth_km,depth_from_km,depth_to_km,pinned,warnings,rms_s,used_lines,rejected_lines,south_km,north_km,west_km,east_km
q1,2027-01-01T00:10:00.037Z,-8.0203,110.4223,12.22,10.74,13.61,yes,0,0.008,2 3 4 5 6 7 8 9 10 11,,0.59,0.58,0.51,0.51
q2,2027-01-01T00:20:00.036Z,-7.8901,110.4519,2.68,2.01,5.96,yes,0,0.007,12 13 14 15 16 17 18 19 20 21,,0.41,0.43,0.41,0.43
q3,2027-01-01T00:30:00.015Z,-8.1015,110.5338,8.85,7.33,10.20,yes,0,0.003,22 23 24 25 26 27 28 29 30 31,,0.81,0.79,0.69,0.70
q4,2027-01-01T00:40:00.021Z,-8.0205,110.6047,14.67,13.65,15.38,yes,0,0.005,32 33 34 35 36 37 38 39 40 41,,0.56,0.56,0.93,1.04
q5,2027-01-01T00:50:00.019Z,-7.8087,110.3925,20.06,18.85,21.29,yes,0,0.002,42 43 44 45 46 47 48 49 50 51,,0.77,0.79,0.53,0.54
q6,2027-01-01T01:00:00.011Z,-8.0509,110.4538,26.62,25.27,27.95,yes,0,0.004,52 53 54 55 56 57 58 59 60 61,,0.85,0.83,0.75,0.76
q7,2027-01-01T01:10:00.024Z,-7.9197,110.5037,20.80,19.55,22.05,yes,0,0.003,62 63 64 65 66 67 68 69 70 71,,0.63,0.64,0.66,0.68
q8,2027-01-01T01:20:00.019Z,-8.0813,110.5042,18.51,17.15,19.84,yes,0,0.002,72 73 74 75 76 77 78 79 80 81,,0.81,0.79,0.77,0.79
q9,2027-01-01T01:30:00.001Z,-7.9907,110.2105,26.81,25.31,28.27,yes,0,0.013,82 83 84 85 86 87 88 89 90 91,,1.07,1.07,0.82,0.80

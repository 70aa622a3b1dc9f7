event,origin,latitude,longitude,depth_km,depth_from_km,depth_to_km,pinned,warnings,rms_s,used_lines,rejected_lines,south_km,north_km,west_km,east_km
q1,2027-01-01T00:10:00.052Z,-8.0203,110.4221,12.07,10.59,13.47,yes,0,0.006,2 3 4 5 6 7 8 9 10 11,,0.59,0.58,0.51,0.51
q2,2027-01-01T00:20:00.038Z,-7.8902,110.4517,2.68,2.02,5.87,yes,0,0.003,12 13 14 15 16 17 18 19 20 21,,0.41,0.43,0.40,0.43
q3,2027-01-01T00:30:00.036Z,-8.1009,110.5332,8.73,7.19,10.09,yes,0,0.002,22 23 24 25 26 27 28 29 30 31,,0.81,0.79,0.68,0.70
q4,2027-01-01T00:40:00.038Z,-8.0204,110.6036,14.62,13.57,15.33,yes,0,0.004,32 33 34 35 36 37 38 39 40 41,,0.56,0.56,0.91,1.03
q5,2027-01-01T00:50:00.038Z,-7.8092,110.3922,19.94,18.73,21.17,yes,0,0.001,42 43 44 45 46 47 48 49 50 51,,0.76,0.78,0.53,0.53
q6,2027-01-01T01:00:00.033Z,-8.0507,110.4533,26.48,25.14,27.82,yes,0,0.002,52 53 54 55 56 57 58 59 60 61,,0.84,0.83,0.75,0.76
q7,2027-01-01T01:10:00.042Z,-7.9199,110.5031,20.68,19.44,21.93,yes,0,0.003,62 63 64 65 66 67 68 69 70 71,,0.63,0.64,0.66,0.68
q8,2027-01-01T01:20:00.039Z,-8.0809,110.5035,18.38,17.02,19.72,yes,0,0.002,72 73 74 75 76 77 78 79 80 81,,0.81,0.78,0.77,0.79
q9,2027-01-01T01:30:00.023Z,-7.9907,110.2108,26.65,25.16,28.12,yes,0,0.011,82 83 84 85 86 87 88 89 90 91,,1.07,1.06,0.82,0.80

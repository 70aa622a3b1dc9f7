event,origin,latitude,longitude,depth_km,depth_from_km,depth_to_km,pinned,warnings,rms_s,used_lines,rejected_lines,south_km,north_km,west_km,east_km
e1,2027-01-01T00:10:00.061Z,-7.9507,110.4593,10.70,9.76,11.61,yes,0,0.009,2 3 4 5 6 7 8 9 10 11,,0.38,0.38,0.34,0.34
e2,2027-01-01T00:20:00.088Z,-7.8600,110.3293,6.00,2.53,7.44,yes,0,0.034,12 13 14 15 16 17 18 19 20 21,,0.43,0.43,0.29,0.29
e3,2027-01-01T00:30:00.095Z,-8.0205,110.5183,13.54,12.43,14.59,yes,0,0.016,22 23 24 25 26 27 28 29 30 31,,0.42,0.41,0.47,0.48
e4,2027-01-01T00:40:00.077Z,-7.8212,110.4692,8.79,7.58,9.89,yes,0,0.023,32 33 34 35 36 37 38 39 40 41,,0.41,0.42,0.35,0.36
e5,2027-01-01T00:50:00.023Z,-7.9324,110.5490,6.31,4.45,7.66,yes,0,0.009,42 43 44 45 46 47 48 49 50 51,,0.35,0.35,0.47,0.49
e6,2027-01-01T01:00:00.083Z,-7.9010,110.2706,11.54,10.36,12.67,yes,0,0.038,52 53 54 55 56 57 58 59 60 61,,0.55,0.55,0.37,0.36
e7,2027-01-01T01:10:00.092Z,-7.9925,110.4088,17.10,16.24,18.02,yes,0,0.031,62 63 64 65 66 67 68 69 70 71,,0.49,0.48,0.41,0.41
mixed,2027-01-01T01:19:58.780Z,-7.9506,110.4932,17.47,0.00,38.08,no,1,1.333,72 73 74 75 76 77 78 79 80 81,,11.12,10.91,8.94,13.25

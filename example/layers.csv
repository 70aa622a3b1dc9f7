top_km,vp_km_s,vs_km_s
0,4.5,2.6
3,5.9,3.4
16,6.6,3.8
33,8.0,4.5

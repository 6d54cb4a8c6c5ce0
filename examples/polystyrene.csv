# A made-up run of 10 mg at 10 K/min, with a glass transition at 101 °C.
Temperature (°C),Heat Flow (mW)
40.0,-2.0799
40.5,-2.0821
41.0,-2.0884
41.5,-2.0894
42.0,-2.0912
42.5,-2.0963
43.0,-2.0963
43.5,-2.1072
44.0,-2.1078
44.5,-2.1136
45.0,-2.1174
45.5,-2.1191
46.0,-2.1213
46.5,-2.1242
47.0,-2.1275
47.5,-2.1258
48.0,-2.1334
48.5,-2.1443
49.0,-2.1424
49.5,-2.1484
50.0,-2.1515
50.5,-2.1496
51.0,-2.1577
51.5,-2.1664
52.0,-2.1631
52.5,-2.1684
53.0,-2.1745
53.5,-2.1773
54.0,-2.1799
54.5,-2.1816
55.0,-2.1863
55.5,-2.1883
56.0,-2.1865
56.5,-2.1979
57.0,-2.2014
57.5,-2.2032
58.0,-2.2027
58.5,-2.2116
59.0,-2.2087
59.5,-2.2204
60.0,-2.2231
60.5,-2.2237
61.0,-2.2296
61.5,-2.2324
62.0,-2.2326
62.5,-2.2353
63.0,-2.2407
63.5,-2.2453
64.0,-2.2440
64.5,-2.2503
65.0,-2.2557
65.5,-2.2549
66.0,-2.2647
66.5,-2.2650
67.0,-2.2670
67.5,-2.2725
68.0,-2.2777
68.5,-2.2784
69.0,-2.2846
69.5,-2.2883
70.0,-2.2931
70.5,-2.2896
71.0,-2.2986
71.5,-2.2970
72.0,-2.3029
72.5,-2.3083
73.0,-2.3090
73.5,-2.3137
74.0,-2.3176
74.5,-2.3256
75.0,-2.3248
75.5,-2.3258
76.0,-2.3305
76.5,-2.3325
77.0,-2.3345
77.5,-2.3413
78.0,-2.3401
78.5,-2.3540
79.0,-2.3537
79.5,-2.3641
80.0,-2.3576
80.5,-2.3632
81.0,-2.3620
81.5,-2.3716
82.0,-2.3801
82.5,-2.3737
83.0,-2.3851
83.5,-2.3884
84.0,-2.3886
84.5,-2.3897
85.0,-2.3967
85.5,-2.3982
86.0,-2.4079
86.5,-2.4007
87.0,-2.4097
87.5,-2.4127
88.0,-2.4150
88.5,-2.4200
89.0,-2.4236
89.5,-2.4309
90.0,-2.4324
90.5,-2.4348
91.0,-2.4372
91.5,-2.4451
92.0,-2.4492
92.5,-2.4535
93.0,-2.4583
93.5,-2.4654
94.0,-2.4734
94.5,-2.4817
95.0,-2.4853
95.5,-2.4977
96.0,-2.5099
96.5,-2.5127
97.0,-2.5360
97.5,-2.5540
98.0,-2.5768
98.5,-2.6039
99.0,-2.6241
99.5,-2.6572
100.0,-2.6886
100.5,-2.7193
101.0,-2.7539
101.5,-2.7909
102.0,-2.8252
102.5,-2.8508
103.0,-2.8848
103.5,-2.9162
104.0,-2.9345
104.5,-2.9570
105.0,-2.9753
105.5,-2.9888
106.0,-3.0034
106.5,-3.0094
107.0,-3.0247
107.5,-3.0331
108.0,-3.0379
108.5,-3.0497
109.0,-3.0510
109.5,-3.0596
110.0,-3.0610
110.5,-3.0718
111.0,-3.0724
111.5,-3.0827
112.0,-3.0833
112.5,-3.0859
113.0,-3.0883
113.5,-3.0876
114.0,-3.0917
114.5,-3.1049
115.0,-3.1068
115.5,-3.1044
116.0,-3.1104
116.5,-3.1194
117.0,-3.1174
117.5,-3.1257
118.0,-3.1285
118.5,-3.1332
119.0,-3.1337
119.5,-3.1297
120.0,-3.1388
120.5,-3.1438
121.0,-3.1394
121.5,-3.1519
122.0,-3.1544
122.5,-3.1583
123.0,-3.1597
123.5,-3.1654
124.0,-3.1636
124.5,-3.1724
125.0,-3.1733
125.5,-3.1778
126.0,-3.1846
126.5,-3.1884
127.0,-3.1892
127.5,-3.1994
128.0,-3.1960
128.5,-3.1993
129.0,-3.2026
129.5,-3.2067
130.0,-3.2089
130.5,-3.2145
131.0,-3.2151
131.5,-3.2254
132.0,-3.2213
132.5,-3.2301
133.0,-3.2295
133.5,-3.2359
134.0,-3.2393
134.5,-3.2439
135.0,-3.2410
135.5,-3.2518
136.0,-3.2556
136.5,-3.2548
137.0,-3.2582
137.5,-3.2624
138.0,-3.2689
138.5,-3.2714
139.0,-3.2703
139.5,-3.2796
140.0,-3.2782
140.5,-3.2813
141.0,-3.2866
141.5,-3.2941
142.0,-3.2883
142.5,-3.2971
143.0,-3.3004
143.5,-3.3056
144.0,-3.3108
144.5,-3.3123
145.0,-3.3144
145.5,-3.3210
146.0,-3.3216
146.5,-3.3221
147.0,-3.3277
147.5,-3.3328
148.0,-3.3329
148.5,-3.3367
149.0,-3.3403
149.5,-3.3489
150.0,-3.3554
150.5,-3.3511
151.0,-3.3568
151.5,-3.3616
152.0,-3.3625
152.5,-3.3688
153.0,-3.3728
153.5,-3.3691
154.0,-3.3827
154.5,-3.3790
155.0,-3.3820
155.5,-3.3832
156.0,-3.3912
156.5,-3.3940
157.0,-3.4017
157.5,-3.4024
158.0,-3.4123
158.5,-3.4112
159.0,-3.4131
159.5,-3.4168
160.0,-3.4214

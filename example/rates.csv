time,x,y,z
0,0.0329,-0.0455,0.5007
1,,-0.0590,0.4944
2,0.0532,-0.0608,0.4814
3,0.0750,-0.0579,0.4938
4,0.0881,-0.0498,0.4963
5,0.1034,-0.0590,
6,0.1247,-0.0705,0.4746
7,0.1288,-0.0673,0.4858
8,0.1565,-0.0720,0.4599
9,0.1772,-0.0607,0.4545
10,0.1854,-0.0468,0.4422
11,0.1799,-0.0552,
12,0.2235,-0.0524,0.4389
13,0.2210,-0.0388,0.4119
14,0.2113,-0.0571,0.3916
15,0.2437,-0.0365,0.3888
16,,-0.0642,0.3645
17,0.2697,-0.0480,0.3709
18,,-0.0538,0.3359
19,0.2892,-0.0662,0.3184
20,,,0.3100
21,0.5328,-0.0496,
22,0.7731,-0.0402,0.3554
23,0.7841,-0.0488,0.3091
24,0.8030,-0.0289,
25,0.7937,-0.0322,0.2224
26,0.7949,-0.0442,0.1826
27,0.8320,-0.0336,0.1250
28,0.8163,-0.0190,0.1084
29,0.8061,-0.0008,
30,0.8125,-0.0117,0.0095
31,0.7861,0.0091,-0.0497
32,0.8106,0.0119,-0.0988
33,0.8049,-0.0072,
34,0.7991,0.0145,-0.1664
35,0.7875,0.0229,-0.2487
36,,0.0185,-0.2721
37,0.7856,0.0248,-0.3014
38,0.7532,0.0333,-0.3524
39,,,-0.4060
40,0.7337,0.0193,-0.4542
41,0.7245,0.0440,-0.4842
42,0.7049,,-0.5318
43,0.6931,,-0.5656
44,0.6656,0.0603,-0.6023
45,0.6372,0.0752,-0.6493
46,,,-0.6685
47,0.5939,0.0748,
48,0.5822,0.0704,-0.7437
49,0.5317,0.0748,-0.7846
50,0.5019,0.1017,-0.8039
51,0.4794,0.0849,-0.8586
52,0.4374,0.1219,-0.8605
53,,0.1023,
54,0.3785,0.1111,-0.9039
55,0.3557,0.1196,
56,0.3214,0.1169,-0.9541
57,0.2527,0.0990,-0.9791
58,0.2484,0.1221,-1.0021
59,0.2305,0.1246,-1.0231
60,0.1714,0.1114,-1.0202
61,-0.0776,0.1096,-1.0786
62,-0.3387,,-1.1188
63,-0.3855,0.1215,-1.0897
64,-0.4263,0.1171,-1.0724
65,-0.4509,0.0852,-1.0435
66,-0.4952,0.0899,-1.0347
67,,0.0762,-0.9988
68,-0.5479,0.0811,-0.9603
69,-0.5957,0.0500,-0.9507
70,-0.6088,0.0394,-0.8983
71,-0.6449,0.0475,-0.8606
72,-0.6722,0.0373,-0.8002
73,-0.7007,0.0349,-0.8010
74,-0.7421,-0.0100,-0.7680
75,-0.7503,-0.0129,-0.7015
76,-0.7758,-0.0192,-0.6681
77,-0.8078,-0.0285,
78,-0.8305,-0.0490,-0.5643
79,-0.8445,-0.0563,-0.5239
80,-0.8421,-0.0623,-0.4908
81,-0.8675,-0.0717,-0.4167
82,-0.9057,-0.0882,-0.3689
83,-0.9182,-0.0954,
84,-0.9102,-0.0969,-0.2709
85,-0.8973,,-0.2228
86,-0.9285,-0.1315,-0.1564
87,-0.9253,-0.1424,-0.1000
88,-0.9249,-0.1455,-0.0561
89,-0.9147,-0.1367,-0.0123
90,-0.9293,-0.1523,0.0421
91,-0.9209,-0.0570,0.1198
92,-0.8978,-0.0606,0.1854
93,-0.8885,-0.0435,
94,-0.9012,,0.2859
95,-0.8685,-0.0514,0.3403
96,,-0.0644,0.4019
97,-0.8490,-0.0837,0.4546
98,-0.8309,-0.0978,0.4929
99,-0.7943,-0.0788,0.5231
100,-0.7928,-0.1058,0.6104
101,-0.7615,-0.0891,0.6175
102,-0.7315,-0.0949,0.6932
103,-0.7256,-0.0920,0.7265
104,-0.6899,-0.0817,0.7622
105,,-0.0942,0.8076
106,-0.6334,-0.0984,0.8370
107,-0.6211,,0.8746
108,-0.5817,-0.1031,0.9174
109,-0.5329,-0.1005,0.9622
110,-0.5023,-0.1051,0.9838
111,-0.4894,-0.0968,1.0022
112,,-0.1070,1.0433
113,-0.3864,,
114,,,1.0813
115,-0.3174,-0.1075,1.0875
116,,-0.1266,1.1165
117,-0.2498,-0.1153,
118,-0.2103,-0.0993,1.1576
150,0.9103,0.4393,0.5530
151,,,0.5381
152,0.9060,,0.4845
153,0.9293,,0.4261
154,,,0.4034
155,0.9532,0.5946,0.3607
156,0.9742,0.6305,0.3065
157,0.9717,0.6471,0.2533
158,0.9673,0.7027,0.1929
159,0.9751,,0.1710
160,0.9783,0.7745,0.1187
161,0.9649,0.8221,0.0671
162,0.9778,,0.0250
163,0.9345,0.8891,0.0087
164,0.9362,0.9251,-0.0642
165,0.9405,0.9456,-0.1026
166,0.9152,0.9712,-0.1388
167,0.9053,1.0245,
168,0.8903,1.0847,-0.2199
169,0.8673,1.1038,-0.2633
170,0.8572,1.1526,-0.3066
171,0.8290,1.2103,-0.3584
172,0.7981,1.2052,-0.3843
173,0.7919,1.2668,-0.4068
174,0.7728,1.2884,
175,0.7348,,-0.4722
176,0.7057,1.3754,-0.4847
177,0.6546,1.4148,-0.5442
178,0.6307,1.4523,-0.5637
179,0.5720,1.4874,-0.5736
180,0.5743,1.5263,-0.5952
181,0.5433,1.5566,-0.6167
182,0.4786,1.6067,-0.6512
183,0.4411,1.6511,-0.6490
184,0.4078,1.6705,-0.6344
185,0.3622,1.7038,-0.6774
186,0.3128,1.7475,-0.6924
187,0.2892,1.7837,-0.7191
188,0.2417,1.8276,-0.6916
189,0.1812,1.8687,-0.6963
190,0.1503,1.8869,-0.6953
191,0.1180,1.8991,-0.6999
192,0.0589,1.9222,-0.6942
193,0.0020,1.9885,-0.6824
194,-0.0143,2.0012,-0.6653
195,-0.0694,2.0240,-0.6663
196,-0.1137,2.0693,-0.6526
197,-0.1533,2.0834,-0.6374
198,-0.1847,2.1041,-0.6219
199,-0.2364,2.1516,-0.5993
200,-0.2690,2.1605,-0.5724
201,-0.3293,2.1833,-0.5413
202,-0.3618,2.2268,-0.5286
203,-0.3991,2.2505,-0.4842
204,-0.4353,2.2697,-0.4580
205,,2.2925,-0.4372
206,-0.5011,2.3249,
207,-0.5508,,
208,-0.5637,2.3608,
209,-0.6067,2.3851,-0.3065
210,-0.6278,2.4045,-0.2358
211,-0.6648,2.4149,-0.1988
212,-0.7071,2.4415,-0.1722
213,-0.7088,2.4639,-0.1231
214,-0.7438,2.4827,-0.0700
215,-0.7735,2.5178,-0.0215
216,-0.7763,,0.0043
217,-0.8013,2.5546,0.0700
218,-0.8164,2.5873,0.1062
219,-0.8340,2.6115,0.1725
220,-0.8274,2.6256,0.2112
221,-0.8542,2.6581,0.2701
222,-0.8585,,0.3078
223,-0.8398,2.6988,0.3653
224,-0.8567,2.7136,0.4191
225,-0.8503,2.7246,0.4639
226,-0.8353,2.7754,0.5282
227,,2.8023,0.5810
228,-0.8418,2.8097,0.6314
229,-0.8353,2.8391,0.6533
230,-0.8390,,0.7253
231,,2.9027,0.7676
232,-0.7763,2.9060,0.7934
233,-0.7700,2.9259,0.8585
234,-0.7419,2.9710,
235,-0.7239,2.9974,0.9471
236,-0.7199,,0.9862
237,-0.6896,,1.0427
238,-0.6568,3.0970,1.0711
239,-0.6163,3.0795,1.1196
240,-0.5893,3.1365,1.1298
241,-0.5608,3.1474,1.1897
242,-0.5006,3.1719,1.2199
243,-0.4557,3.2148,1.2561
244,-0.4341,3.2383,1.2831
245,-0.4063,3.2713,1.3142
246,-0.3530,3.3035,1.3614
247,-0.3168,3.3147,1.3825
248,-0.2651,3.3543,1.4070
249,-0.2318,3.3771,1.4075
250,,3.4107,
251,-0.1307,3.4234,
252,-0.0938,3.4607,1.4925
253,-0.0439,3.5020,
254,0.0339,3.5169,1.5042
255,,3.5325,1.5210
256,0.1130,3.5759,1.5060
257,0.1675,3.5867,1.5385
258,0.2361,3.6222,1.5306
259,0.2768,3.6445,1.5462
260,0.3338,3.6630,1.5359
261,0.3618,3.6937,
262,0.4301,3.7216,
263,0.4895,,1.5053
264,0.5314,3.7785,1.5213
265,0.5921,3.8039,1.5011
266,0.6372,3.8177,1.4911
267,,3.8464,1.4866
268,0.7319,3.8706,1.4543
269,0.7782,3.8816,1.4535
270,0.8248,3.9033,1.4249
271,0.8602,3.9275,1.3974
272,0.9408,3.9797,1.3765
273,0.9856,3.9883,1.3458
274,1.0139,3.9967,1.3246
275,1.0461,4.0347,1.2989
276,1.0918,4.0671,1.2691
277,1.1292,4.0744,1.2352
278,1.1568,4.1232,
279,1.2003,4.1571,1.1635
280,1.2244,4.1645,1.1362
281,1.2685,4.1695,1.0935
282,1.2729,4.2231,
283,1.2947,4.2585,1.0180
284,1.3223,4.2472,0.9890
285,,4.2968,0.9363
286,1.3694,4.3439,
287,,4.3574,
288,1.4050,4.3888,0.8126
289,1.3938,4.4188,0.7625
290,1.4213,4.4426,
291,1.4231,4.4817,0.6808
292,1.4118,4.5112,0.6532
293,1.4418,4.5406,0.5974
294,1.4178,4.5621,0.5593
295,1.4137,4.6027,0.5115
296,1.4063,4.6456,0.4866
297,1.3904,4.6884,0.4632
298,1.3872,,0.4038
299,1.3807,4.7460,0.3827
300,1.3665,4.7920,0.3411

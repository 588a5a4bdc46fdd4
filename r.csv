time,x,y,z
0,0.0125,0.1786,-0.0868
1,,0.1766,-0.0881
2,0.0022,0.1764,-0.0901
3,-0.0010,0.1770,-0.0877
4,-0.0056,0.1783,-0.0864
5,-0.0099,0.1768,
6,-0.0131,0.1748,-0.0872
7,-0.0190,0.1752,-0.0835
8,-0.0210,0.1743,-0.0854
9,-0.0241,0.1759,-0.0837
10,-0.0291,0.1779,-0.0827
11,-0.0362,0.1762,
12,-0.0352,0.1763,-0.0762
13,-0.0416,0.1782,-0.0766
14,-0.0490,0.1747,-0.0756
15,-0.0494,0.1776,-0.0714
16,,0.1725,-0.0704
17,-0.0561,0.1745,-0.0641
18,,0.1730,-0.0642
19,-0.0630,0.1702,-0.0612
20,,,-0.0565
21,0.1511,0.1689,
22,0.3707,0.1686,0.0266
23,0.3699,0.1695,0.0060
24,0.3700,0.1750,
25,0.3651,0.1768,-0.0340
26,0.3614,0.1772,-0.0531
27,0.3631,0.1812,-0.0749
28,0.3558,0.1858,-0.0898
29,0.3489,0.1911,
30,0.3444,0.1915,-0.1294
31,0.3341,0.1944,-0.1511
32,0.3317,0.1944,-0.1708
33,0.3240,0.1908,
34,0.3159,0.1938,-0.2042
35,0.3064,0.1945,-0.2282
36,,0.1931,-0.2423
37,0.2900,0.1933,-0.2569
38,0.2761,0.1938,-0.2745
39,,,-0.2922
40,0.2549,0.1895,-0.3085
41,0.2439,0.1924,-0.3213
42,0.2310,,-0.3365
43,0.2191,,-0.3489
44,0.2045,0.1910,-0.3613
45,0.1894,0.1918,-0.3747
46,,,-0.3831
47,0.1611,0.1882,
48,0.1483,0.1856,-0.4041
49,0.1290,0.1842,-0.4143
50,0.1131,0.1864,-0.4203
51,0.0982,0.1813,-0.4315
52,0.0801,0.1849,-0.4334
53,,0.1791,
54,0.0480,0.1778,-0.4419
55,0.0330,0.1763,
56,0.0162,0.1729,-0.4490
57,-0.0062,0.1669,-0.4516
58,-0.0179,0.1674,-0.4532
59,-0.0318,0.1645,-0.4539
60,-0.0523,0.1589,-0.4501
61,-0.2873,0.1573,-0.4918
62,-0.5251,,-0.5195
63,-0.5445,0.1476,-0.4887
64,-0.5620,0.1387,-0.4591
65,-0.5759,0.1253,-0.4269
66,-0.5919,0.1179,-0.3975
67,,0.1076,-0.3630
68,-0.6150,0.1003,-0.3277
69,-0.6285,0.0873,-0.2966
70,-0.6352,0.0777,-0.2582
71,-0.6446,0.0739,-0.2212
72,-0.6514,0.0673,-0.1802
73,-0.6573,0.0620,-0.1491
74,-0.6642,0.0500,-0.1125
75,-0.6646,0.0451,-0.0703
76,-0.6667,0.0397,-0.0336
77,-0.6687,0.0340,
78,-0.6682,0.0268,0.0454
79,-0.6651,0.0218,0.0827
80,-0.6583,0.0173,0.1185
81,-0.6550,0.0125,0.1605
82,-0.6527,0.0067,0.1979
83,-0.6452,0.0025,
84,-0.6333,-0.0004,0.2715
85,-0.6197,,0.3073
86,-0.6123,-0.0109,0.3453
87,-0.5983,-0.0149,0.3810
88,-0.5840,-0.0174,0.4139
89,-0.5671,-0.0178,0.4460
90,-0.5534,-0.0220,0.4789
91,-0.5361,0.0918,0.5421
92,-0.5142,0.0899,0.5747
93,-0.4937,0.0916,
94,-0.4761,,0.6318
95,-0.4505,0.0883,0.6593
96,,0.0853,0.6869
97,-0.4048,0.0814,0.7117
98,-0.3798,0.0784,0.7330
99,-0.3512,0.0809,0.7517
100,-0.3279,0.0759,0.7783
101,-0.2994,0.0781,0.7906
102,-0.2706,0.0767,0.8127
103,-0.2455,0.0767,0.8265
104,-0.2153,0.0780,0.8393
105,,0.0755,0.8522
106,-0.1566,0.0745,0.8611
107,-0.1297,,0.8700
108,-0.0983,0.0730,0.8782
109,-0.0653,0.0731,0.8853
110,-0.0354,0.0720,0.8872
111,-0.0084,0.0730,0.8871
112,,0.0711,0.8893
113,0.0577,,
114,,,0.8822
115,0.1173,0.0703,0.8744
116,,0.0670,0.8690
117,0.1753,0.0687,
118,0.2047,0.0713,0.8513
150,0.6685,0.2458,-0.1057
151,,,-0.1379
152,0.6482,,-0.1758
153,0.6406,,-0.2139
154,,,-0.2455
155,0.6185,0.3016,-0.2796
156,0.6073,0.3137,-0.3148
157,0.5914,0.3225,-0.3490
158,0.5742,0.3377,-0.3834
159,0.5581,,-0.4106
160,0.5404,0.3614,-0.4417
161,0.5191,0.3749,-0.4717
162,0.5013,,-0.4990
163,0.4736,0.3969,-0.5210
164,0.4525,0.4080,-0.5510
165,0.4312,0.4164,-0.5741
166,0.4044,0.4253,-0.5957
167,0.3796,0.4385,
168,0.3535,0.4525,-0.6363
169,0.3255,0.4594,-0.6550
170,0.2993,0.4709,-0.6724
171,0.2697,0.4835,-0.6898
172,0.2395,0.4855,-0.7016
173,0.2130,0.4980,-0.7113
174,0.1842,0.5035,
175,0.1522,,-0.7299
176,0.1216,0.5206,-0.7338
177,0.0874,0.5278,-0.7438
178,0.0576,0.5344,-0.7459
179,0.0223,0.5401,-0.7450
180,-0.0029,0.5460,-0.7446
181,-0.0333,0.5501,-0.7427
182,-0.0690,0.5571,-0.7415
183,-0.0999,0.5627,-0.7329
184,-0.1297,0.5639,-0.7210
185,-0.1611,0.5670,-0.7170
186,-0.1926,0.5714,-0.7072
187,-0.2194,0.5742,-0.6980
188,-0.2495,0.5780,-0.6786
189,-0.2811,0.5810,-0.6633
190,-0.3072,0.5801,-0.6458
191,-0.3328,0.5778,-0.6280
192,-0.3620,0.5771,-0.6075
193,-0.3900,0.5833,-0.5848
194,-0.4106,0.5805,-0.5602
195,-0.4366,0.5791,-0.5375
196,-0.4599,0.5813,-0.5115
197,-0.4815,0.5783,-0.4844
198,-0.5009,0.5763,-0.4563
199,-0.5225,0.5786,-0.4262
200,-0.5400,0.5745,-0.3947
201,-0.5609,0.5727,-0.3618
202,-0.5763,0.5742,-0.3313
203,-0.5913,0.5726,-0.2950
204,-0.6050,0.5702,-0.2611
205,,0.5685,-0.2277
206,-0.6281,0.5685,
207,-0.6407,,
208,-0.6461,0.5640,
209,-0.6553,0.5629,-0.0827
210,-0.6597,0.5612,-0.0398
211,-0.6656,0.5582,-0.0022
212,-0.6713,0.5581,0.0337
213,-0.6692,0.5574,0.0732
214,-0.6713,0.5563,0.1132
215,-0.6715,0.5580,0.1524
216,-0.6662,,0.1876
217,-0.6634,0.5567,0.2290
218,-0.6579,0.5586,0.2652
219,-0.6518,0.5594,0.3059
220,-0.6407,0.5587,0.3416
221,-0.6340,0.5612,0.3800
222,-0.6226,,0.4144
223,-0.6066,0.5628,0.4514
224,-0.5954,0.5630,0.4870
225,-0.5794,0.5627,0.5204
226,-0.5613,0.5691,0.5561
227,,0.5717,0.5891
228,-0.5283,0.5714,0.6207
229,-0.5091,0.5747,0.6468
230,-0.4908,,0.6799
231,,0.5826,0.7071
232,-0.4407,0.5820,0.7306
233,-0.4188,0.5842,0.7593
234,-0.3928,0.5907,
235,-0.3679,0.5942,0.8062
236,-0.3448,,0.8270
237,-0.3170,,0.8493
238,-0.2884,0.6084,0.8657
239,-0.2582,0.6050,0.8841
240,-0.2300,0.6137,0.8948
241,-0.2012,0.6150,0.9123
242,-0.1671,0.6186,0.9235
243,-0.1354,0.6251,0.9342
244,-0.1074,0.6286,0.9421
245,-0.0783,0.6336,0.9491
246,-0.0451,0.6385,0.9574
247,-0.0148,0.6401,0.9600
248,0.0179,0.6463,0.9617
249,0.0475,0.6498,0.9580
250,,0.6551,
251,0.1115,0.6570,
252,0.1408,0.6630,0.9521
253,0.1718,0.6697,
254,0.2070,0.6722,0.9339
255,,0.6749,0.9246
256,0.2633,0.6822,0.9087
257,0.2931,0.6843,0.8993
258,0.3246,0.6905,0.8820
259,0.3509,0.6947,0.8674
260,0.3791,0.6984,0.8473
261,0.4018,0.7042,
262,0.4303,0.7097,
263,0.4566,,0.7804
264,0.4791,0.7215,0.7603
265,0.5039,0.7271,0.7333
266,0.5251,0.7311,0.7070
267,,0.7377,0.6808
268,0.5655,0.7437,0.6492
269,0.5840,0.7479,0.6220
270,0.6015,0.7540,0.5896
271,0.6161,0.7607,0.5567
272,0.6370,0.7723,0.5243
273,0.6510,0.7770,0.4898
274,0.6611,0.7819,0.4564
275,0.6708,0.7918,0.4219
276,0.6815,0.8011,0.3865
277,0.6898,0.8065,0.3500
278,0.6952,0.8189,
279,0.7021,0.8291,0.2761
280,0.7047,0.8352,0.2405
281,0.7094,0.8411,0.2023
282,0.7064,0.8551,
283,0.7051,0.8663,0.1280
284,0.7037,0.8701,0.0925
285,,0.8839,0.0535
286,0.6960,0.8974,
287,,0.9056,
288,0.6820,0.9168,-0.0555
289,0.6686,0.9278,-0.0922
290,0.6605,0.9379,
291,0.6472,0.9504,-0.1608
292,0.6308,0.9614,-0.1919
293,0.6201,0.9723,-0.2267
294,0.5997,0.9819,-0.2579
295,0.5816,0.9945,-0.2897
296,0.5621,1.0074,-0.3168
297,0.5404,1.0201,-0.3426
298,0.5200,,-0.3733
299,0.4983,1.0405,-0.3967
300,0.4747,1.0532,-0.4222

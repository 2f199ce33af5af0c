Time (s),Engine RPM,Engine Load (%),Coolant (°C),Fuel Status,STFT B1,LTFT B1,STFT B2,LTFT B2
0,2519,18.4,88,2,3.9,3.1,0.8,3.1
1,2611,18.1,88,2,-1.6,3.1,2.3,3.1
2,2602,21.0,88,2,1.6,3.1,2.3,3.1
3,2652,21.4,88,2,1.6,3.1,3.1,3.1
4,2534,17.4,88,2,0.0,3.1,3.1,3.1
5,2556,19.0,88,2,-2.3,3.1,3.1,3.1
6,2579,19.4,88,2,0.8,3.1,0.8,3.1
7,2618,20.5,88,2,4.7,3.1,1.6,3.1
8,2580,20.6,88,2,0.8,3.1,-0.8,3.1
9,2635,20.2,88,2,-1.6,3.1,0.0,3.1
10,2605,17.2,88,2,1.6,3.1,2.3,3.1
11,2632,18.2,88,2,-1.6,3.1,0.0,3.1
12,2546,18.8,88,2,0.0,3.1,0.0,3.1
13,2517,19.5,89,2,-0.8,3.1,1.6,3.1
14,2625,18.6,89,2,0.0,3.1,-2.3,3.1
15,2610,18.3,89,2,-2.3,3.1,0.0,3.1
16,2623,19.5,89,2,3.1,3.1,2.3,3.1
17,2615,15.9,89,2,3.9,3.1,2.3,3.1
18,2589,18.3,89,2,3.1,3.1,3.9,3.1
19,2616,22.6,89,2,4.7,3.1,-2.3,3.1
20,2666,18.8,89,2,0.0,3.1,2.3,3.1
21,2568,18.9,89,2,2.3,3.1,3.1,3.1
22,2598,18.7,89,2,2.3,3.1,2.3,3.1
23,2631,19.2,89,2,0.0,3.1,0.8,3.1
24,2693,20.7,89,2,0.0,3.1,0.0,3.1
25,1821,35.7,90,2,3.9,5.5,-2.3,4.7
26,1797,35.8,90,2,5.5,5.5,3.1,4.7
27,1811,33.9,90,2,-0.8,5.5,3.9,4.7
28,1750,34.0,90,2,4.7,5.5,5.5,4.7
29,1786,33.5,90,2,3.1,5.5,2.3,4.7
30,1758,33.0,90,2,6.2,5.5,3.9,4.7
31,1863,36.2,90,2,5.5,5.5,3.9,4.7
32,1724,33.9,90,2,0.8,5.5,2.3,4.7
33,1774,34.8,90,2,2.3,5.5,3.1,4.7
34,1822,35.3,90,2,3.1,5.5,3.1,4.7
35,1801,33.8,90,2,1.6,5.5,3.9,4.7
36,1796,35.2,90,2,1.6,5.5,2.3,4.7
37,1795,33.1,90,2,2.3,5.5,2.3,4.7
38,1815,34.7,90,2,3.1,5.5,3.9,4.7
39,1733,35.1,90,2,3.1,5.5,0.0,4.7
40,1762,31.1,90,2,0.8,5.5,3.1,4.7
41,1786,32.9,90,2,0.8,5.5,4.7,4.7
42,1817,35.3,90,2,0.8,5.5,3.1,4.7
43,1799,35.9,90,2,4.7,5.5,3.1,4.7
44,1835,33.4,90,2,5.5,5.5,3.9,4.7
45,1789,36.6,90,2,2.3,5.5,3.1,4.7
46,1792,38.8,90,2,3.1,5.5,3.9,4.7
47,1803,38.9,90,2,4.7,5.5,1.6,4.7
48,1834,35.0,90,2,1.6,5.5,3.9,4.7
49,1812,36.7,90,2,0.0,5.5,2.3,4.7
50,1829,35.8,90,2,3.9,5.5,2.3,4.7
51,1791,36.0,90,2,3.1,5.5,2.3,4.7
52,1800,32.8,90,2,0.8,5.5,0.8,4.7
53,1776,35.9,90,2,1.6,5.5,-1.6,4.7
54,1791,32.9,90,2,3.1,5.5,2.3,4.7
55,1563,12.8,90,4,0.0,5.5,0.0,4.7
56,1538,10.7,90,4,0.0,5.5,0.0,4.7
57,1493,9.3,90,4,0.0,5.5,0.0,4.7
58,1527,13.4,90,4,0.0,5.5,0.0,4.7
59,1433,11.9,90,4,0.0,5.5,0.0,4.7
60,1936,70.4,91,2,2.3,2.3,-2.3,1.6
61,2001,72.4,91,2,0.0,2.3,-1.6,1.6
62,2052,73.7,91,2,2.3,2.3,1.6,1.6
63,1962,70.4,91,2,-1.6,2.3,0.0,1.6
64,2017,69.6,91,2,0.8,2.3,0.8,1.6
65,1993,71.5,91,2,-1.6,2.3,0.8,1.6
66,2024,72.5,91,2,0.8,2.3,-0.8,1.6
67,1993,67.9,91,2,0.8,2.3,-0.8,1.6
68,1947,72.3,91,2,-0.8,2.3,0.8,1.6
69,1991,71.5,91,2,0.8,2.3,-1.6,1.6
70,1998,70.7,91,2,1.6,2.3,1.6,1.6
71,2025,72.4,91,2,0.8,2.3,0.8,1.6
72,1986,70.9,91,2,-0.8,2.3,-1.6,1.6
73,1982,72.2,92,2,-0.8,2.3,0.8,1.6
74,2081,71.5,92,2,1.6,2.3,0.0,1.6
75,2039,68.4,92,2,3.1,2.3,0.8,1.6
76,2021,75.5,92,2,-0.8,2.3,0.8,1.6
77,2026,73.4,92,2,1.6,2.3,3.1,1.6
78,2017,70.4,92,2,1.6,2.3,0.0,1.6
79,2008,75.2,92,2,3.1,2.3,-1.6,1.6
80,2040,72.0,92,2,0.8,2.3,0.8,1.6
81,2020,73.1,92,2,-0.8,2.3,0.8,1.6
82,2058,72.0,92,2,-0.8,2.3,3.9,1.6
83,2049,70.9,92,2,1.6,2.3,0.0,1.6
84,1975,73.1,92,2,2.3,2.3,0.0,1.6

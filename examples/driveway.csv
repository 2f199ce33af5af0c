Time (s),Engine RPM,Engine Load (%),Coolant (°C),Fuel Status,STFT B1,LTFT B1,STFT B2,LTFT B2
0,1141,36.8,18,1,0.0,10.2,0.0,9.4
15,1142,35.5,20,1,0.0,10.2,0.0,9.4
30,1117,35.7,23,1,0.0,10.2,0.0,9.4
45,1188,36.6,26,1,0.0,10.2,0.0,9.4
60,1186,36.4,29,1,0.0,10.2,0.0,9.4
75,1163,36.3,32,1,0.0,10.2,0.0,9.4
90,947,30.7,35,2,3.9,15.6,7.8,14.8
105,898,29.3,37,2,3.9,15.6,3.1,14.8
120,948,29.0,40,2,7.0,15.6,6.2,14.8
135,906,32.6,42,2,7.0,15.6,7.0,14.8
150,908,28.9,45,2,7.8,15.6,8.6,14.8
165,952,30.4,47,2,6.2,15.6,6.2,14.8
180,911,31.8,50,2,5.5,15.6,4.7,14.8
195,944,27.8,52,2,5.5,15.6,7.0,14.8
210,859,29.5,55,2,7.0,15.6,8.6,14.8
225,947,29.9,57,2,6.2,15.6,4.7,14.8
240,953,31.4,60,2,3.9,15.6,7.8,14.8
255,934,28.1,62,2,9.4,15.6,7.0,14.8
270,914,28.1,65,2,7.8,15.6,5.5,14.8
285,975,27.0,67,2,4.7,15.6,5.5,14.8
300,830,24.9,84,2,3.1,13.3,5.5,12.5
301,792,22.9,84,2,2.3,13.3,0.8,12.5
302,818,24.2,84,2,3.9,13.3,7.0,12.5
303,835,24.9,84,2,6.2,13.3,6.2,12.5
304,725,25.9,84,2,6.2,13.3,6.2,12.5
305,710,23.0,84,2,7.0,13.3,6.2,12.5
306,773,25.5,84,2,7.0,13.3,2.3,12.5
307,799,23.8,84,2,3.1,13.3,8.6,12.5
308,784,25.7,84,2,6.2,13.3,6.2,12.5
309,816,24.0,84,2,4.7,13.3,4.7,12.5
310,831,23.3,85,2,3.9,13.3,7.0,12.5
311,774,23.6,85,2,3.1,13.3,5.5,12.5
312,824,22.1,85,2,8.6,13.3,3.9,12.5
313,819,25.3,85,2,3.9,13.3,6.2,12.5
314,785,24.9,85,2,6.2,13.3,5.5,12.5
315,800,24.0,85,2,5.5,13.3,6.2,12.5
316,850,24.5,85,2,7.0,13.3,6.2,12.5
317,779,25.4,85,2,4.7,13.3,4.7,12.5
318,844,20.2,85,2,5.5,13.3,6.2,12.5
319,793,24.4,85,2,3.9,13.3,5.5,12.5
320,789,23.2,86,2,4.7,13.3,6.2,12.5
321,760,23.9,86,2,10.2,13.3,6.2,12.5
322,684,23.3,86,2,5.5,13.3,5.5,12.5
323,777,25.4,86,2,7.8,13.3,3.1,12.5
324,720,23.5,86,2,7.0,13.3,7.8,12.5
325,818,20.0,86,2,5.5,13.3,6.2,12.5
326,803,21.8,86,2,7.8,13.3,3.1,12.5
327,774,24.3,86,2,6.2,13.3,7.8,12.5
328,776,26.3,86,2,7.0,13.3,5.5,12.5
329,876,22.3,86,2,7.8,13.3,4.7,12.5
330,784,25.1,87,2,7.0,13.3,4.7,12.5
331,726,21.7,87,2,6.2,13.3,6.2,12.5
332,744,21.8,87,2,7.0,13.3,3.9,12.5
333,831,22.6,87,2,7.8,13.3,7.0,12.5
334,806,26.4,87,2,5.5,13.3,3.1,12.5
335,814,23.7,87,2,3.9,13.3,8.6,12.5
336,776,23.1,87,2,2.3,13.3,7.8,12.5
337,832,22.5,87,2,6.2,13.3,6.2,12.5
338,830,23.7,87,2,7.8,13.3,7.8,12.5
339,784,24.2,87,2,4.7,13.3,7.0,12.5

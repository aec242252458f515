# u, r/B and W, to 17 digits. Each W is for the doubles nearest u and r/B. It's from mpmath, by
# Hunt's series and K0, and agrees to 20 digits with mpmath's integral of the definition.
490.0 0 3.1961280415078368e-216
269.5 0 3.3533257959312611e-120
148.2 0 2.9094320188313941e-67
81.52 0 4.7842836774648466e-38
44.84 0 7.3314392418907727e-22
24.66 0 7.6147698310991674e-13
13.56 0 8.9050190984376621e-8
7.46 0 6.8848574747423231e-5
4.103 0 0.0033367768850083387
2.257 0 0.034435816084115369
1.241 0 0.1484930247243228
0.6826 0 0.38637838124302371
0.3754 0 0.74546020488428991
0.2065 0 1.1965495075964697
0.1136 0 1.7083096086997776
0.06246 0 2.2575113297002522
0.03436 0 2.8277136037773817
0.0189 0 3.4101887632603602
0.01039 0 4.0000588831356285
0.005716 0 4.592978196213257
0.003144 0 5.1881852700551607
0.001729 0 5.7847246603062601
0.000951 0 6.3817316044648749
0.000523 0 6.979236360623515
1e-08 0 17.843465089050833
1e-30 0 68.500337124919838
1e-300 0 690.19831223331217
45.0 1e-09 6.2256908094623836e-22
3.231 1e-09 0.0097460282503866524
0.2321 1e-09 1.102669185336211
0.01666 1e-09 3.5341198445346992
0.001197 1e-09 6.1519178293977784
8.593e-05 1e-09 8.7848478098916507
6.171e-06 1e-09 11.418440164714251
4.431e-07 1e-09 14.052255136938821
3.182e-08 1e-09 16.68595518094738
2.285e-09 1e-09 19.319684149874301
1.641e-10 1e-09 21.953329451571609
1.178e-11 1e-09 24.587402251592944
8.462e-13 1e-09 27.220804696285623
6.077e-14 1e-09 29.854460369994204
4.364e-15 1e-09 32.48811437596601
3.134e-16 1e-09 35.121038135507075
2.25e-17 1e-09 37.744720376817924
1.616e-18 1e-09 40.240442457962809
1.16e-19 1e-09 41.638870424813868
8.333e-21 1e-09 41.678394705209644
6.41e-21 1e-09 41.678394705209647
6.098e-21 1e-09 41.678394705209647
4.167e-21 1e-09 41.678394705209647
2.5e-21 1e-09 41.678394705209647
2.5e-25 1e-09 41.678394705209647
45.0 0.003 6.2256905046738097e-22
15.53 0.003 1.0928722551408251e-8
5.36 0.003 7.5406636318472649e-4
1.85 0.003 0.060294911257684239
0.6385 0.003 0.42088888789392857
0.2204 0.003 1.1439169306552818
0.07606 0.003 2.0736321821842481
0.02625 0.003 3.088875817704188
0.00906 0.003 4.1354732303315583
0.003127 0.003 5.1928846139517685
0.001079 0.003 6.2535157807732048
0.0003725 0.003 7.3124178703538338
0.0001286 0.003 8.3643178861664796
4.437e-05 0.003 9.3957249027563355
1.531e-05 0.003 10.368094881189126
5.285e-06 0.003 11.189067716898813
1.824e-06 0.003 11.699940725815494
6.296e-07 0.003 11.843816736084506
2.173e-07 0.003 11.850177350346229
7.499e-08 0.003 11.850180174798948
5.769e-08 0.003 11.850180174798951
5.487e-08 0.003 11.850180174798951
3.75e-08 0.003 11.850180174798951
2.25e-08 0.003 11.850180174798951
2.25e-12 0.003 11.850180174798951
490.0 0.3 3.1959815815766554e-216
242.1 0.3 2.9613385790560391e-108
119.6 0.3 9.4837697648192323e-55
59.07 0.3 3.6942065738007132e-28
29.18 0.3 7.0419413904913189e-15
14.41 0.3 3.5893589565271546e-8
7.12 0.3 1.0058760891435517e-4
3.517 0.3 0.0067887891511191708
1.737 0.3 0.070108797529230328
0.8582 0.3 0.27516210703367696
0.424 0.3 0.64433405990397007
0.2094 0.3 1.1266909884340107
0.1035 0.3 1.6454571245795137
0.0511 0.3 2.1238494726269209
0.02525 0.3 2.4850444712323308
0.01247 0.3 2.6812055863423588
0.00616 0.3 2.7391755006449453
0.003043 0.3 2.7448461885226562
0.001503 0.3 2.7449201013099514
0.0007426 0.3 2.7449201210885926
0.0005725 0.3 2.7449201210885948
0.0005448 0.3 2.7449201210885948
0.0003731 0.3 2.7449201210885948
0.0002243 0.3 2.7449201210885948
2.25e-08 0.3 2.7449201210885948
45.0 1.7 6.1285854024783495e-22
30.18 1.7 2.4516334038492074e-15
20.25 1.7 7.3154355706388207e-11
13.58 1.7 8.2919449729719437e-8
9.108 1.7 1.027795061801549e-5
6.109 1.7 2.8622001448691397e-4
4.098 1.7 0.0028910978129711793
2.749 1.7 0.014577416028170504
1.844 1.7 0.045294752169257745
1.237 1.7 0.09960839548954371
0.8294 1.7 0.16997747515034579
0.5563 1.7 0.23914008553410964
0.3732 1.7 0.29071655062220074
0.2503 1.7 0.31867455888950442
0.1679 1.7 0.32871942541272042
0.1126 1.7 0.33079024274358412
0.07553 1.7 0.33098639891530515
0.05066 1.7 0.33099259597544929
0.03398 1.7 0.33099263608858914
0.02279 1.7 0.33099263611399259
0.01775 1.7 0.3309926361139931
0.01692 1.7 0.3309926361139931
0.01171 1.7 0.3309926361139931
0.007104 1.7 0.3309926361139931
7.225e-07 1.7 0.3309926361139931
45.0 2.6 6.0009203909126768e-22
31.52 2.6 5.9795348235870872e-16
22.07 2.6 1.0493240010593195e-11
15.46 2.6 1.0615891017690804e-8
10.83 2.6 1.4573582438468258e-6
7.584 2.6 4.9014709427582638e-5
5.312 2.6 6.0429079229156545e-4
3.72 2.6 0.0036374099702588744
2.606 2.6 0.012969552248339631
1.825 2.6 0.031411899592403193
1.278 2.6 0.056665837911492634
0.8953 2.6 0.081506273449830506
0.627 2.6 0.099085879480998472
0.4392 2.6 0.10765125682342359
0.3076 2.6 0.11030353716223544
0.2154 2.6 0.11075979799501047
0.1509 2.6 0.11079562587265084
0.1057 2.6 0.11079660049177613
0.07402 2.6 0.11079660656789059
0.05184 2.6 0.11079660657264369
0.04063 2.6 0.11079660657264389
0.03876 2.6 0.11079660657264389
0.027 2.6 0.11079660657264389
0.01647 2.6 0.11079660657264389
1.69e-06 2.6 0.11079660657264389
45.0 7 4.7691015565627381e-22
34.75 7 1.6080540104994929e-17
26.83 7 5.1561239162611218e-14
20.72 7 2.628219244205079e-11
16.0 7 3.2186760140052457e-9
12.35 7 1.2930879064338039e-7
9.54 7 2.1236751458888145e-6
7.367 7 1.728223849170928e-5
5.688 7 7.9547086642853441e-5
4.393 7 2.2943578561484795e-4
3.392 7 4.5334436094900789e-4
2.619 7 6.6532558892127463e-4
2.022 7 7.9215734174993922e-4
1.562 7 8.3857669348548549e-4
1.206 7 8.4843670068855951e-4
0.9312 7 8.4953401550148898e-4
0.7191 7 8.4959036047526377e-4
0.5553 7 8.4959147704107035e-4
0.4288 7 8.4959148372970552e-4
0.3311 7 8.4959148373846198e-4
0.2663 7 8.4959148373846361e-4
0.2552 7 8.4959148373846361e-4
0.1828 7 8.4959148373846361e-4
0.1145 7 8.4959148373846361e-4
1.225e-05 7 8.4959148373846361e-4
490.0 14 2.8925629807002421e-216
355.7 14 8.1188215060467227e-158
258.2 14 2.3411727700538117e-115
187.4 14 1.6795231280067707e-84
136.0 14 4.4045984290407394e-62
98.75 14 7.9648115121353869e-46
71.68 14 5.1945897452203825e-34
52.03 14 1.8957644900210111e-25
37.77 14 2.8781401070441357e-19
27.42 14 7.7400029539711382e-15
19.9 14 1.0429440375778427e-11
14.45 14 1.4366743152814689e-9
10.49 14 3.4332910159369841e-8
7.612 14 2.0756800185710207e-7
5.526 14 4.4979707864346844e-7
4.011 14 5.4307470930031223e-7
2.912 14 5.5209783884607939e-7
2.113 14 5.5227370270626689e-7
1.534 14 5.5227416470440277e-7
1.114 14 5.5227416479632339e-7
0.9245 14 5.5227416479632398e-7
0.8909 14 5.5227416479632398e-7
0.6622 14 5.5227416479632398e-7
0.4298 14 5.5227416479632398e-7
4.9e-05 14 5.5227416479632398e-7
490.0 19 2.6594786032559334e-216
365.2 19 5.3077042612108104e-162
272.2 19 1.6036035491915613e-121
202.9 19 2.3988752476815169e-91
151.2 19 7.8475855576297478e-69
112.7 19 4.5135570060811972e-52
84.03 19 1.3051907005366171e-39
62.63 19 2.4010633804237751e-30
46.68 19 1.6848705757276971e-23
34.8 19 1.7279765155408602e-18
25.94 19 7.0630204310360578e-15
19.33 19 2.3486398106612062e-12
14.41 19 1.0509960977450114e-10
10.74 19 9.4472674845500778e-10
8.006 19 2.4772839692877571e-9
5.967 19 3.1380075460124199e-9
4.448 19 3.2002949554735535e-9
3.315 19 3.2013404014423078e-9
2.471 19 3.2013425735284769e-9
1.842 19 3.2013425738587212e-9
1.556 19 3.2013425738587229e-9
1.504 19 3.2013425738587229e-9
1.142 19 3.2013425738587229e-9
0.7584 19 3.2013425738587229e-9
9.025e-05 19 3.2013425738587229e-9
490.0 90 5.1700122695808249e-218
410.4 90 1.0318037256556208e-183
343.7 90 4.4078894913157592e-155
287.9 90 2.8960838111563776e-131
241.1 90 1.8844065248373946e-111
201.9 90 4.7272540730832203e-95
169.1 90 1.4476569912306449e-81
141.6 90 1.5282334592416496e-70
118.6 90 1.1622241338373992e-61
99.36 90 1.2355051189120179e-54
83.22 90 3.2181615164691627e-49
69.7 90 3.0197515200643669e-45
58.37 90 1.4272314326154629e-42
48.89 90 4.6567650516146264e-41
40.95 90 1.7619562354501164e-40
34.3 90 2.1515915006144673e-40
28.72 90 2.1620302069681148e-40
24.06 90 2.1620485097843596e-40
20.15 90 2.1620485113968462e-40
16.88 90 2.1620485113968511e-40
15.7 90 2.1620485113968511e-40
15.46 90 2.1620485113968511e-40
13.5 90 2.1620485113968511e-40
10.66 90 2.1620485113968511e-40
0.002025 90 2.1620485113968511e-40
490.0 480 3.7238556481514851e-267
453.6 480 2.1834532796562575e-255
419.9 480 4.0816171234904213e-245
388.7 480 2.8065378941497833e-236
359.8 480 8.1134119923817331e-229
333.0 480 1.1125731038055849e-222
308.3 480 7.401677613079519e-218
285.4 480 2.843024815473841e-214
264.1 480 7.1017095039805984e-212
244.5 480 1.3520401426046398e-210
226.3 480 3.5629810244320899e-210
209.5 480 3.9480288723588455e-210
193.9 480 3.9537063349325265e-210
179.5 480 3.9537119188310645e-210
166.2 480 3.9537119191637907e-210
153.8 480 3.9537119191637918e-210
142.4 480 3.9537119191637918e-210
131.8 480 3.9537119191637918e-210
122.0 480 3.9537119191637918e-210
112.9 480 3.9537119191637918e-210
111.0 480 3.9537119191637918e-210
110.6 480 3.9537119191637918e-210
106.7 480 3.9537119191637918e-210
99.31 480 3.9537119191637918e-210
0.05757 480 3.9537119191637918e-210

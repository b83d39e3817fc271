marker,chromosome,position,line1,line2,line3,line4,line5,line6,line7,line8
c2m01,2,1000000,1,0,0,0,0,0,1,0
c2m02,2,2000000,0,0,0,0,0,0,0,1
c2m03,2,3000000,0,0,0,1,0,1,0,1
c2m04,2,4000000,0,0,1,0,0,1,1,0
c2m05,2,5000000,1,0,1,1,0,0,1,1
c2m06,2,6000000,1,0,0,0,0,0,0,0
c2m07,2,7000000,0,1,0,1,0,1,0,0
c2m08,2,8000000,0,0,0,0,0,0,0,1
c2m09,2,9000000,0,0,0,0,1,0,1,0
c2m10,2,10000000,0,1,1,1,1,0,0,0
c2m11,2,11000000,0,0,1,0,0,0,0,0
c2m12,2,12000000,1,0,0,0,0,1,0,0
c2m13,2,13000000,0,1,0,0,0,1,1,0
c2m14,2,14000000,0,0,1,0,0,1,0,0
c2m15,2,15000000,1,1,0,0,1,1,0,1
c2m16,2,16000000,0,0,1,1,0,0,0,0
c2m17,2,17000000,1,0,1,1,0,0,1,1
c2m18,2,18000000,0,0,0,1,0,0,0,1
c2m19,2,19000000,0,0,1,0,0,0,0,0
c2m20,2,20000000,1,1,1,0,1,1,1,0
c2m21,2,21000000,0,1,0,1,1,1,0,1
c2m22,2,22000000,0,0,1,0,0,1,0,0
c2m23,2,23000000,0,0,0,0,0,1,0,0
c2m24,2,24000000,0,1,1,1,1,1,1,0
c2m25,2,25000000,1,0,1,1,1,1,0,1
c2m26,2,26000000,0,0,0,1,1,1,1,0
c2m27,2,27000000,0,0,0,0,1,1,0,0
c2m28,2,28000000,1,1,0,1,0,1,1,0
c2m29,2,29000000,0,0,0,1,0,0,0,0
c2m30,2,30000000,1,1,0,0,1,1,0,0
c2m31,2,31000000,1,1,0,1,1,1,0,1
c2m32,2,32000000,1,0,1,0,0,1,0,0
c2m33,2,33000000,0,1,0,1,0,0,1,0
c2m34,2,34000000,1,0,1,1,0,0,1,0
c2m35,2,35000000,1,0,0,1,0,1,0,0
c2m36,2,36000000,1,1,0,0,0,0,0,0
c2m37,2,37000000,0,0,1,0,0,0,0,1
c2m38,2,38000000,0,0,1,0,0,0,0,0
c2m39,2,39000000,1,0,0,0,0,0,0,0
c2m40,2,40000000,1,0,1,1,1,1,1,0
c2m41,2,41000000,0,0,0,0,1,0,1,0
c2m42,2,42000000,0,0,1,0,1,0,0,0
c2m43,2,43000000,0,1,0,1,0,1,1,0
c2m44,2,44000000,0,0,0,0,0,1,0,0
c2m45,2,45000000,1,0,0,0,0,0,0,0
c2m46,2,46000000,0,1,1,1,1,0,0,1
c2m47,2,47000000,1,1,1,0,0,1,0,0
c2m48,2,48000000,1,1,0,1,1,1,1,0
c2m49,2,49000000,0,0,1,1,1,0,1,0
c2m50,2,50000000,1,0,1,0,1,1,1,1
c3m01,3,1000000,1,1,1,1,1,0,0,1
c3m02,3,2000000,1,0,1,0,0,0,0,0
c3m03,3,3000000,0,0,0,0,0,1,0,1
c3m04,3,4000000,1,0,0,0,0,0,0,0
c3m05,3,5000000,0,0,0,0,1,0,0,1
c3m06,3,6000000,0,0,1,1,0,0,0,0
c3m07,3,7000000,1,0,1,0,0,0,0,0
c3m08,3,8000000,1,0,0,0,0,0,1,0
c3m09,3,9000000,0,0,0,0,0,1,1,1
c3m10,3,10000000,1,0,0,0,0,0,0,0
c3m11,3,11000000,0,1,1,1,0,0,0,1
c3m12,3,12000000,1,0,1,1,0,1,0,0
c3m13,3,13000000,0,1,0,1,1,0,0,0
c3m14,3,14000000,0,0,0,0,0,0,0,1
c3m15,3,15000000,0,0,0,1,0,0,0,1
c3m16,3,16000000,0,0,1,0,0,0,0,0
c3m17,3,17000000,0,0,0,1,0,0,0,0
c3m18,3,18000000,0,0,1,0,0,0,0,0
c3m19,3,19000000,1,1,0,1,0,0,0,0
c3m20,3,20000000,1,0,1,1,1,1,0,1
c3m21,3,21000000,0,0,0,1,0,1,0,0
c3m22,3,22000000,1,1,0,1,0,0,0,0
c3m23,3,23000000,0,1,1,0,0,1,0,0
c3m24,3,24000000,0,0,0,0,0,1,1,0
c3m25,3,25000000,0,1,0,1,1,0,0,0
c3m26,3,26000000,0,0,0,0,0,1,1,0
c3m27,3,27000000,0,0,0,0,1,1,0,1
c3m28,3,28000000,1,0,0,0,0,1,0,1
c3m29,3,29000000,0,0,0,0,0,1,0,1
c3m30,3,30000000,1,0,0,0,0,0,0,0
c3m31,3,31000000,1,1,0,1,0,0,1,0
c3m32,3,32000000,0,1,0,0,0,0,1,0
c3m33,3,33000000,0,1,0,1,1,0,1,0
c3m34,3,34000000,0,0,0,1,0,0,1,0
c3m35,3,35000000,0,1,0,1,1,1,1,1
c3m36,3,36000000,0,0,1,1,1,1,1,1
c3m37,3,37000000,1,1,0,0,0,1,1,1
c3m38,3,38000000,0,0,0,0,0,0,1,1
c3m39,3,39000000,0,1,0,0,0,0,0,0
c3m40,3,40000000,1,0,0,0,1,0,0,0
c3m41,3,41000000,1,1,1,0,0,0,0,1
c3m42,3,42000000,0,1,0,0,0,0,0,0
c3m43,3,43000000,0,1,0,0,0,0,0,0
c3m44,3,44000000,1,0,1,0,0,1,0,1
c3m45,3,45000000,0,0,0,1,0,0,1,1
c3m46,3,46000000,0,0,0,0,0,1,1,1
c3m47,3,47000000,1,0,0,0,1,1,0,1
c3m48,3,48000000,0,0,0,1,0,1,0,0
c3m49,3,49000000,0,0,1,0,0,0,0,0
c3m50,3,50000000,0,1,0,1,0,1,0,1

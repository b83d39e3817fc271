population,generations,replicates,threshold,marker,chromosome,position,role,neighbor,neighbor_cm,flagged,flagged_in_controls,start,end,fixed,lost,lost_in_controls,coverage,cost,plan
60,10,1,7.13,adh,2,1000000,favored,,,0.4000,0.0000,0.2503,0.6916,0.0000,0.0000,0.0083,10,100.00,
60,10,1,7.13,near,2,3000000,linked,adh,6.0000,0.0250,0.0000,0.4974,0.7522,0.0000,0.0000,0.0000,10,100.00,
60,10,2,7.33,adh,2,1000000,favored,,,0.6500,0.0250,0.2503,0.6916,0.0000,0.0000,0.0083,10,200.00,
60,10,2,7.33,near,2,3000000,linked,adh,6.0000,0.2000,0.0000,0.4974,0.7522,0.0000,0.0000,0.0000,10,200.00,
60,10,3,7.60,adh,2,1000000,favored,,,0.8000,0.0250,0.2503,0.6916,0.0000,0.0000,0.0083,10,300.00,plan
60,10,3,7.60,near,2,3000000,linked,adh,6.0000,0.1500,0.0000,0.4974,0.7522,0.0000,0.0000,0.0000,10,300.00,plan
60,10,1,16.07,adh,2,1000000,favored,,,0.6250,0.0000,0.2503,0.6916,0.0000,0.0000,0.0083,50,220.00,
60,10,1,16.07,near,2,3000000,linked,adh,6.0000,0.1750,0.0000,0.4974,0.7522,0.0000,0.0000,0.0000,50,220.00,
60,10,2,13.97,adh,2,1000000,favored,,,0.9750,0.0000,0.2503,0.6916,0.0000,0.0000,0.0083,50,440.00,
60,10,2,13.97,near,2,3000000,linked,adh,6.0000,0.4250,0.0500,0.4974,0.7522,0.0000,0.0000,0.0000,50,440.00,
60,10,3,17.80,adh,2,1000000,favored,,,1.0000,0.0000,0.2503,0.6916,0.0000,0.0000,0.0083,50,660.00,
60,10,3,17.80,near,2,3000000,linked,adh,6.0000,0.5250,0.0250,0.4974,0.7522,0.0000,0.0000,0.0000,50,660.00,

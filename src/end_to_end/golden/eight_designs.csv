population,generations,replicates,threshold,marker,chromosome,position,role,neighbor,neighbor_cm,flagged,flagged_in_controls,start,end,fixed,lost,lost_in_controls,coverage,cost,plan
21,4,1,6.86,adh,2,1000000,favored,,,0.1000,0.0250,0.2527,0.3875,0.0000,0.0125,0.0000,20,24.20,
21,4,2,6.19,adh,2,1000000,favored,,,0.2000,0.1250,0.2527,0.3875,0.0000,0.0125,0.0000,20,48.40,
21,4,1,34.61,adh,2,1000000,favored,,,0.1500,0.0000,0.2527,0.3875,0.0000,0.0125,0.0000,150,154.20,
21,4,2,36.10,adh,2,1000000,favored,,,0.1750,0.0000,0.2527,0.3875,0.0000,0.0125,0.0000,150,308.40,
21,10,1,8.27,adh,2,1000000,favored,,,0.4000,0.0250,0.2527,0.5759,0.0125,0.0375,0.1375,20,30.50,
21,10,2,13.03,adh,2,1000000,favored,,,0.4500,0.0750,0.2527,0.5759,0.0125,0.0375,0.1375,20,61.00,
21,10,1,51.39,adh,2,1000000,favored,,,0.4750,0.0250,0.2527,0.5759,0.0125,0.0375,0.1375,150,160.50,
21,10,2,67.04,adh,2,1000000,favored,,,0.5500,0.0750,0.2527,0.5759,0.0125,0.0375,0.1375,150,321.00,
60,4,1,4.68,adh,2,1000000,favored,,,0.0750,0.1000,0.2485,0.3824,0.0000,0.0000,0.0000,20,32.00,
60,4,2,3.76,adh,2,1000000,favored,,,0.1750,0.1000,0.2485,0.3824,0.0000,0.0000,0.0000,20,64.00,
60,4,1,11.40,adh,2,1000000,favored,,,0.2000,0.0500,0.2485,0.3824,0.0000,0.0000,0.0000,150,162.00,
60,4,2,15.54,adh,2,1000000,favored,,,0.4000,0.0250,0.2485,0.3824,0.0000,0.0000,0.0000,150,324.00,
60,10,1,7.92,adh,2,1000000,favored,,,0.4750,0.0750,0.2485,0.6046,0.0000,0.0000,0.0000,20,50.00,
60,10,2,6.50,adh,2,1000000,favored,,,0.7250,0.1750,0.2485,0.6046,0.0000,0.0000,0.0000,20,100.00,
60,10,1,33.50,adh,2,1000000,favored,,,0.6250,0.0000,0.2485,0.6046,0.0000,0.0000,0.0000,150,180.00,
60,10,2,26.20,adh,2,1000000,favored,,,0.9250,0.0250,0.2485,0.6046,0.0000,0.0000,0.0000,150,360.00,plan

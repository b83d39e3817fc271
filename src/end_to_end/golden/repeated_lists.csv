population,generations,replicates,threshold,marker,chromosome,position,role,neighbor,neighbor_cm,flagged,flagged_in_controls,start,end,fixed,lost,lost_in_controls,coverage,cost,plan
60,5,1,3.66,adh,2,1000000,favored,,,0.5000,0.2500,0.2548,0.4929,0.0000,0.0000,0.0000,20,,
60,5,1,4.30,adh,2,1000000,favored,,,0.6250,0.1750,0.2548,0.4929,0.0000,0.0000,0.0000,50,,
60,5,1,7.75,adh,2,1000000,favored,,,0.7000,0.1500,0.2548,0.4929,0.0000,0.0000,0.0000,100,,
60,10,1,7.92,adh,2,1000000,favored,,,0.5500,0.0750,0.2548,0.7267,0.0000,0.0000,0.0000,20,,
60,10,1,12.85,adh,2,1000000,favored,,,0.8250,0.0000,0.2548,0.7267,0.0000,0.0000,0.0000,50,,
60,10,1,16.53,adh,2,1000000,favored,,,0.9250,0.0000,0.2548,0.7267,0.0000,0.0000,0.0000,100,,

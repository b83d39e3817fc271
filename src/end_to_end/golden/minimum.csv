population,generations,replicates,threshold,marker,chromosome,position,role,neighbor,neighbor_cm,flagged,flagged_in_controls,start,end,fixed,lost,lost_in_controls,coverage,cost,plan
120,10,1,16.00,adh,2,1000000,favored,,,0.7250,0.0250,0.2512,0.7088,0.0000,0.0000,0.0000,60,280.00,
120,10,1,16.00,near,2,3000000,linked,adh,6.0000,0.2500,0.0000,0.4995,0.7707,0.0000,0.0000,0.0000,60,280.00,
120,10,1,16.00,hsp,3,5000000,unlinked,,,0.0000,0.0000,0.5005,0.4356,0.0000,0.0000,0.0000,60,280.00,
120,10,1,16.00,far,4,1000,unlinked,,,0.0000,0.0000,0.4985,0.4331,0.0000,0.0000,0.0000,60,280.00,
120,10,2,15.41,adh,2,1000000,favored,,,0.9750,0.0000,0.2512,0.7088,0.0000,0.0000,0.0000,60,560.00,
120,10,2,15.41,near,2,3000000,linked,adh,6.0000,0.5250,0.0000,0.4995,0.7707,0.0000,0.0000,0.0000,60,560.00,
120,10,2,15.41,hsp,3,5000000,unlinked,,,0.0000,0.0250,0.5005,0.4356,0.0000,0.0000,0.0000,60,560.00,
120,10,2,15.41,far,4,1000,unlinked,,,0.0000,0.0000,0.4985,0.4331,0.0000,0.0000,0.0000,60,560.00,
120,10,3,12.38,adh,2,1000000,favored,,,1.0000,0.0250,0.2512,0.7088,0.0000,0.0000,0.0000,60,840.00,plan
120,10,3,12.38,near,2,3000000,linked,adh,6.0000,0.9000,0.0500,0.4995,0.7707,0.0000,0.0000,0.0000,60,840.00,plan
120,10,3,12.38,hsp,3,5000000,unlinked,,,0.0000,0.0250,0.5005,0.4356,0.0000,0.0000,0.0000,60,840.00,plan
120,10,3,12.38,far,4,1000,unlinked,,,0.0250,0.0000,0.4985,0.4331,0.0000,0.0000,0.0000,60,840.00,plan

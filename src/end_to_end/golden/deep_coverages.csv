population,generations,replicates,threshold,marker,chromosome,position,role,neighbor,neighbor_cm,flagged,flagged_in_controls,start,end,fixed,lost,lost_in_controls,coverage,cost,plan
60,10,1,18.42,adh,2,1000000,favored,,,0.5250,0.0250,0.1220,0.3978,0.0000,0.0000,0.1125,100,,
60,10,1,18.42,near,2,3000000,linked,adh,6.0000,0.4500,0.0250,0.8780,0.6348,0.0000,0.0000,0.0000,100,,
60,10,2,26.99,adh,2,1000000,favored,,,0.6750,0.0750,0.1220,0.3978,0.0000,0.0000,0.1125,100,,
60,10,2,26.99,near,2,3000000,linked,adh,6.0000,0.6000,0.0250,0.8780,0.6348,0.0000,0.0000,0.0000,100,,
60,10,1,21.32,adh,2,1000000,favored,,,0.4500,0.0000,0.1220,0.3978,0.0000,0.0000,0.1125,101,,
60,10,1,21.32,near,2,3000000,linked,adh,6.0000,0.3500,0.0000,0.8780,0.6348,0.0000,0.0000,0.0000,101,,
60,10,2,28.09,adh,2,1000000,favored,,,0.6750,0.0250,0.1220,0.3978,0.0000,0.0000,0.1125,101,,
60,10,2,28.09,near,2,3000000,linked,adh,6.0000,0.6000,0.0250,0.8780,0.6348,0.0000,0.0000,0.0000,101,,
60,10,1,828.29,adh,2,1000000,favored,,,0.5250,0.0000,0.1220,0.3978,0.0000,0.0000,0.1125,5000,,
60,10,1,828.29,near,2,3000000,linked,adh,6.0000,0.3750,0.0000,0.8780,0.6348,0.0000,0.0000,0.0000,5000,,
60,10,2,1247.50,adh,2,1000000,favored,,,0.8000,0.0500,0.1220,0.3978,0.0000,0.0000,0.1125,5000,,
60,10,2,1247.50,near,2,3000000,linked,adh,6.0000,0.6250,0.0000,0.8780,0.6348,0.0000,0.0000,0.0000,5000,,
60,10,1,162169976.28,adh,2,1000000,favored,,,0.5500,0.0000,0.1220,0.3978,0.0000,0.0000,0.1125,1000000000,,
60,10,1,162169976.28,near,2,3000000,linked,adh,6.0000,0.4500,0.0000,0.8780,0.6348,0.0000,0.0000,0.0000,1000000000,,
60,10,2,238620514.78,adh,2,1000000,favored,,,0.8000,0.0500,0.1220,0.3978,0.0000,0.0000,0.1125,1000000000,,
60,10,2,238620514.78,near,2,3000000,linked,adh,6.0000,0.6500,0.0250,0.8780,0.6348,0.0000,0.0000,0.0000,1000000000,,

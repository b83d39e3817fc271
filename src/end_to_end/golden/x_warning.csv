population,generations,replicates,threshold,marker,chromosome,position,role,neighbor,neighbor_cm,flagged,flagged_in_controls,start,end,fixed,lost,lost_in_controls,coverage,cost,plan
60,10,1,20.78,adh,2,1000000,favored,,,0.8000,0.0250,0.2485,0.7133,0.0000,0.0000,0.0125,80,,
60,10,1,20.78,white,ChrX,2700000,unlinked,,,0.0500,0.0000,0.4978,0.4343,0.0000,0.0000,0.0000,80,,
60,10,2,21.20,adh,2,1000000,favored,,,0.9750,0.0250,0.2485,0.7133,0.0000,0.0000,0.0125,80,,
60,10,2,21.20,white,ChrX,2700000,unlinked,,,0.0250,0.0000,0.4978,0.4343,0.0000,0.0000,0.0000,80,,

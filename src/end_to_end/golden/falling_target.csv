population,generations,replicates,threshold,marker,chromosome,position,role,neighbor,neighbor_cm,flagged,flagged_in_controls,start,end,fixed,lost,lost_in_controls,coverage,cost,plan
300,40,1,24.52,strong,2,1000000,favored,,,1.0000,0.0000,0.4988,0.9914,0.4000,0.0000,0.0000,80,,
300,40,1,24.52,weak,2,1100000,favored,,,0.0000,0.0000,0.5012,0.0160,0.0000,0.3375,0.0000,80,,
300,40,1,24.52,idle,2,1200000,favored,,,0.9500,0.0000,0.5012,0.0231,0.0000,0.2875,0.0000,80,,
300,40,1,24.52,plain,2,1300000,linked,weak,0.6400,0.9500,0.0000,0.5012,0.0305,0.0000,0.2250,0.0000,80,,
300,40,2,18.65,strong,2,1000000,favored,,,1.0000,0.0000,0.4988,0.9914,0.4000,0.0000,0.0000,80,,
300,40,2,18.65,weak,2,1100000,favored,,,0.0000,0.0000,0.5012,0.0160,0.0000,0.3375,0.0000,80,,
300,40,2,18.65,idle,2,1200000,favored,,,1.0000,0.0000,0.5012,0.0231,0.0000,0.2875,0.0000,80,,
300,40,2,18.65,plain,2,1300000,linked,weak,0.6400,1.0000,0.0500,0.5012,0.0305,0.0000,0.2250,0.0000,80,,

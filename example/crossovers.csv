chromosome,start,cm_per_mb
2,0,3.2
2,17000000,1.0
2,21000000,0.1
2,29000000,1.5
2,33000000,3.0
3,0,2.8
3,16000000,0.8
3,22000000,0.1
3,34000000,1.4
3,40000000,3.0

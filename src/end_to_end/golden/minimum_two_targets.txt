4 markers on 3 chromosomes, 4 founders, 40 reads per marker, seed 1
Trials: 99 neutral to set thresholds, 40 with the advantages, 40 neutral controls
Favored: adh, advantage 0.6, dominance 0.5
Favored: hsp, advantage 0.5, dominance 0.5
Minimum: 4 replicates

Replicates needed to detect each variant in 80% of trials, with 5% false alarms
  Flies  Generations  adh     hsp  Replicates    Cost
     16           10    5  over 5           -       -
     30           10    3  over 5           -       -
    200           10    1       2           4  160.80

Plan: 4 replicates of 200 flies, 10 generations, 40 reads, costing 160.80
  Favored         Detected        Rechecked
      adh  100.0% (91-100)  100.0% (91-100)
      hsp  100.0% (91-100)  100.0% (91-100)

== 16 flies, 10 generations ==

Detection rates (95% interval), and neutral markers flagged per trial
  Replicates  Threshold  False alarms             adh             hsp  Linked  Unlinked
           1      33.86          0.0%  15.0%   (7-29)   2.5%   (0-13)    0.00      0.00
           2      40.74          0.0%  30.0%  (18-45)   7.5%   (3-20)    0.05      0.03
           3      38.93          7.5%  50.0%  (35-65)  25.0%  (14-40)    0.05      0.05
           4      40.34          5.0%  60.0%  (45-74)  37.5%  (24-53)    0.10      0.03
           5      35.84          7.5%  87.5%  (74-95)  55.0%  (40-69)    0.13      0.05

Mean frequencies, and the share of lines that fixed or lost a variant
  Favored  Start    End  Fixed  Lost  Lost in controls
      adh  25.7%  61.5%   4.5%  4.0%             26.5%
      hsp  50.4%  79.3%  17.0%  1.0%              2.0%
  Neutral markers that lost a variant, per line: 0.21 of 2 (0.09 in controls)

Neutral markers carried along, with 5 replicates: 1
  Marker  Neighbor    cM  Start    End  Flagged
    near       adh  6.00  49.6%  67.6%    12.5%

== 30 flies, 10 generations ==

Detection rates (95% interval), and neutral markers flagged per trial
  Replicates  Threshold  False alarms             adh             hsp  Linked  Unlinked
           1      20.74         15.0%  37.5%  (24-53)  12.5%   (5-26)    0.13      0.05
           2      29.02          5.0%  45.0%  (31-60)  32.5%  (20-48)    0.17      0.03
           3      21.13         15.0%  90.0%  (77-96)  72.5%  (57-84)    0.47      0.05
           4      25.36          5.0%  90.0%  (77-96)  77.5%  (62-88)    0.45      0.00
           5      30.98          5.0%  92.5%  (80-97)  77.5%  (62-88)    0.38      0.00

Mean frequencies, and the share of lines that fixed or lost a variant
  Favored  Start    End  Fixed  Lost  Lost in controls
      adh  25.8%  66.7%   0.5%  0.5%              7.5%
      hsp  49.7%  82.0%   5.0%  0.0%              0.5%
  Neutral markers that lost a variant, per line: 0.04 of 2 (0.01 in controls)

Neutral markers carried along, with 5 replicates: 1
  Marker  Neighbor    cM  Start    End  Flagged
    near       adh  6.00  50.3%  72.5%    37.5%

== 200 flies, 10 generations ==

Detection rates (95% interval), and neutral markers flagged per trial
  Replicates  Threshold  False alarms              adh              hsp  Linked  Unlinked
           1       8.92          5.0%   90.0%  (77-96)   50.0%  (35-65)    0.25      0.00
           2       7.98          7.5%  100.0% (91-100)   92.5%  (80-97)    0.63      0.05
           3      10.35          2.5%  100.0% (91-100)   97.5% (87-100)    0.70      0.00
           4       8.45          5.0%  100.0% (91-100)  100.0% (91-100)    0.88      0.03
           5      10.44          2.5%  100.0% (91-100)  100.0% (91-100)    0.93      0.03

Mean frequencies, and the share of lines that fixed or lost a variant
  Favored  Start    End  Fixed  Lost  Lost in controls
      adh  25.0%  71.7%   0.0%  0.0%              0.0%
      hsp  50.2%  84.1%   0.0%  0.0%              0.0%
  Neutral markers that lost a variant, per line: 0.00 of 2 (0.00 in controls)

Neutral markers carried along, with 5 replicates: 1
  Marker  Neighbor    cM  Start    End  Flagged
    near       adh  6.00  49.8%  73.3%    92.5%

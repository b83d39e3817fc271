4 markers on 3 chromosomes, 4 founders, 50 reads per marker, seed 1
Trials: 99 neutral to set thresholds, 40 with the advantages, 40 neutral controls
Favored: adh, advantage 0.3, dominance 0.5
Minimum: 2 replicates

Replicates needed to detect each variant in 80% of trials, with 5% false alarms
  Flies  Generations  adh  Replicates    Cost
     60           10    4           4  880.00

Plan: 4 replicates of 60 flies, 10 generations, 50 reads, costing 880.00
  Favored        Detected       Rechecked
      adh  85.0%  (71-93)  77.5%  (62-88)

== 60 flies, 10 generations ==

Detection rates (95% interval), and neutral markers flagged per trial
  Replicates  Threshold  False alarms             adh  Linked  Unlinked
           1      23.02          0.0%  27.5%  (16-43)    0.05      0.00
           2      18.54          2.5%  57.5%  (42-71)    0.07      0.00
           3      21.73          2.5%  70.0%  (55-82)    0.10      0.03
           4      21.72          0.0%  85.0%  (71-93)    0.28      0.05

Mean frequencies, and the share of lines that fixed or lost a variant
  Favored  Start    End  Fixed  Lost  Lost in controls
      adh  25.1%  54.8%   0.0%  0.6%              0.0%
  Neutral markers that lost a variant, per line: 0.00 of 3 (0.00 in controls)

Neutral markers carried along, with 4 replicates: 1
  Marker  Neighbor    cM  Start    End  Flagged
    near       adh  6.00  50.0%  67.4%    27.5%

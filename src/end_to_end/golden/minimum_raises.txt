4 markers on 3 chromosomes, 4 founders, 60 reads per marker, seed 1
Trials: 99 neutral to set thresholds, 40 with the advantages, 40 neutral controls
Favored: adh, advantage 0.4, dominance 0.5
Minimum: 3 replicates

Replicates needed to detect each variant in 80% of trials, with 5% false alarms
  Flies  Generations  adh  Replicates   Cost
     60           10    2           3  43.81

Plan: 3 replicates of 60 flies, 10 generations, 60 reads, costing 43.81
  Favored        Detected       Rechecked
      adh  90.0%  (77-96)  97.5% (87-100)

== 60 flies, 10 generations ==

Detection rates (95% interval), and neutral markers flagged per trial
  Replicates  Threshold  False alarms             adh  Linked  Unlinked
           1      22.45          2.5%  47.5%  (33-63)    0.05      0.00
           2      19.86          5.0%  80.0%  (65-90)    0.33      0.07
           3      22.10          2.5%  90.0%  (77-96)    0.47      0.03
           4      21.02          2.5%  97.5% (87-100)    0.70      0.03

Mean frequencies, and the share of lines that fixed or lost a variant
  Favored  Start    End  Fixed  Lost  Lost in controls
      adh  25.1%  61.9%   0.0%  0.0%              0.0%
  Neutral markers that lost a variant, per line: 0.00 of 3 (0.00 in controls)

Neutral markers carried along, with 4 replicates: 1
  Marker  Neighbor    cM  Start    End  Flagged
    near       adh  6.00  50.0%  72.7%    70.0%

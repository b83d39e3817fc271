4 markers on 3 chromosomes, 4 founders, 60 reads per marker, seed 1
Trials: 99 neutral to set thresholds, 40 with the advantages, 40 neutral controls
Favored: adh, advantage 0.5, dominance 0.5

Replicates needed to detect each variant in 80% of trials, with 5% false alarms
  Flies  Generations  adh  Replicates    Cost
    120           10    2           2  560.00

Plan: 2 replicates of 120 flies, 10 generations, 60 reads, costing 560.00
  Favored        Detected       Rechecked
      adh  97.5% (87-100)  97.5% (87-100)

== 120 flies, 10 generations ==

Detection rates (95% interval), and neutral markers flagged per trial
  Replicates  Threshold  False alarms             adh  Linked  Unlinked
           1      16.00          2.5%  72.5%  (57-84)    0.25      0.00
           2      15.41          2.5%  97.5% (87-100)    0.53      0.00

Mean frequencies, and the share of lines that fixed or lost a variant
  Favored  Start    End  Fixed  Lost  Lost in controls
      adh  25.0%  69.6%   0.0%  0.0%              0.0%
  Neutral markers that lost a variant, per line: 0.00 of 3 (0.00 in controls)

Neutral markers carried along, with 2 replicates: 1
  Marker  Neighbor    cM  Start    End  Flagged
    near       adh  6.00  50.0%  75.9%    52.5%

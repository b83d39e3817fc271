3 markers on 2 chromosomes, 4 founders, 60 reads per marker, seed 1
Trials: 99 neutral to set thresholds, 40 with the advantages, 40 neutral controls
Favored: adh, advantage 0.5, dominance 0.5

Replicates needed to detect each variant in 80% of trials, with 5% false alarms
  Flies  Generations     adh  Replicates   Cost
     30           10  over 2           -      -
    120           10       1           1  40.00

Plan: 1 replicate of 120 flies, 10 generations, 60 reads, costing 40.00
  Favored        Detected       Rechecked
      adh  90.0%  (77-96)  87.5%  (74-95)

== 30 flies, 10 generations ==

Detection rates (95% interval), and neutral markers flagged per trial
  Replicates  Threshold  False alarms             adh  Linked  Unlinked
           1      29.65          2.5%  45.0%  (31-60)    0.10      0.05
           2      26.90         15.0%  67.5%  (52-80)    0.20      0.05

Mean frequencies, and the share of lines that fixed or lost a variant
  Favored  Start    End  Fixed  Lost  Lost in controls
      adh  25.2%  66.6%   1.3%  0.0%              6.3%
  Neutral markers that lost a variant, per line: 0.03 of 2 (0.01 in controls)

Neutral markers carried along, with 2 replicates: 1
  Marker  Neighbor    cM  Start    End  Flagged
    near       adh  6.00  49.6%  71.8%    20.0%

== 120 flies, 10 generations ==

Detection rates (95% interval), and neutral markers flagged per trial
  Replicates  Threshold  False alarms             adh  Linked  Unlinked
           1      14.68          2.5%  90.0%  (77-96)    0.35      0.00
           2      13.29          7.5%  97.5% (87-100)    0.68      0.00

Mean frequencies, and the share of lines that fixed or lost a variant
  Favored  Start    End  Fixed  Lost  Lost in controls
      adh  25.0%  69.8%   0.0%  0.0%              0.0%
  Neutral markers that lost a variant, per line: 0.00 of 2 (0.00 in controls)

Neutral markers carried along, with 2 replicates: 1
  Marker  Neighbor    cM  Start    End  Flagged
    near       adh  6.00  50.0%  77.1%    67.5%

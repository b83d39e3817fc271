5 markers on 2 chromosomes, 4 founders, 80 reads per marker, seed -4
Trials: 99 neutral to set thresholds, 40 with the advantages, 40 neutral controls
Favored: adh, advantage 0.6, dominance 1

Replicates needed to detect each variant in 80% of trials, with 5% false alarms
  Flies  Generations  adh
     61           10    1

== 61 flies, 10 generations ==

Detection rates (95% interval), and neutral markers flagged per trial
  Replicates  Threshold  False alarms              adh  Linked  Unlinked
           1      26.02          0.0%   80.0%  (65-90)    0.97      0.00
           2      24.82          0.0%  100.0% (91-100)    1.63      0.00
           3      26.41          2.5%  100.0% (91-100)    1.85      0.00

Mean frequencies, and the share of lines that fixed or lost a variant
  Favored  Start    End  Fixed  Lost  Lost in controls
      adh  24.5%  70.8%   0.0%  0.0%              0.0%
  Neutral markers that lost a variant, per line: 0.00 of 3 (0.00 in controls)

Neutral markers carried along, with 3 replicates: 3
  Marker  Neighbor     cM  Start    End  Flagged
    twin       adh   0.00  24.5%  70.8%   100.0%
    near       adh   3.50  49.5%  76.1%    65.0%
     tip       adh  17.00  49.5%  65.9%    20.0%

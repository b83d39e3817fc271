4 markers on 3 chromosomes, 4 founders, 300 reads per marker, seed 1
Trials: 99 neutral to set thresholds, 40 with the advantages, 40 neutral controls
Favored: hsp, advantage 0.2, dominance 0.5
Favored: adh, advantage 0.3, dominance 0.5

Replicates needed to detect each variant in 80% of trials, with 5% false alarms
  Flies  Generations     hsp  adh  Replicates  Cost
     60           10  over 3    3           -     -

No plan. Nearest: 2 replicates of 60 flies, 10 generations, 300 reads, costing 200.00
  Favored        Detected       Rechecked
      hsp  17.5%   (9-32)  20.0%  (10-35)
      adh  60.0%  (45-74)  52.5%  (37-67)

== 60 flies, 10 generations ==

Detection rates (95% interval), and neutral markers flagged per trial
  Replicates  Threshold  False alarms             hsp             adh  Linked  Unlinked
           1      91.00          2.5%  10.0%   (4-23)  20.0%  (10-35)    0.03      0.00
           2      79.91          0.0%  17.5%   (9-32)  60.0%  (45-74)    0.23      0.00
           3      77.50          2.5%  35.0%  (22-50)  80.0%  (65-90)    0.25      0.00

Mean frequencies, and the share of lines that fixed or lost a variant
  Favored  Start    End  Fixed  Lost  Lost in controls
      hsp  50.3%  65.9%   0.0%  0.0%              0.0%
      adh  25.0%  51.5%   0.0%  0.0%              0.0%
  Neutral markers that lost a variant, per line: 0.00 of 2 (0.00 in controls)

Neutral markers carried along, with 3 replicates: 1
  Marker  Neighbor    cM  Start    End  Flagged
    near       adh  6.00  49.7%  64.7%    25.0%

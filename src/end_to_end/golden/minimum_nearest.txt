4 markers on 3 chromosomes, 4 founders, 10 reads per marker, seed 1
Trials: 99 neutral to set thresholds, 40 with the advantages, 40 neutral controls
Favored: adh, advantage 0.02, dominance 0.5
Minimum: 3 replicates

Replicates needed to detect each variant in 80% of trials, with 5% false alarms
  Flies  Generations     adh  Replicates  Cost
     20            3  over 4           -     -

No plan. Nearest: 3 replicates of 20 flies, 3 generations, 10 reads, costing 219.00
  Favored       Detected      Rechecked
      adh  0.0%    (0-9)  2.5%   (0-13)

== 20 flies, 3 generations ==

Detection rates (95% interval), and neutral markers flagged per trial
  Replicates  Threshold  False alarms            adh  Linked  Unlinked
           1      10.23          0.0%  0.0%    (0-9)    0.00      0.00
           2      11.55          0.0%  0.0%    (0-9)    0.03      0.00
           3       9.57          0.0%  0.0%    (0-9)    0.03      0.03
           4       9.65          0.0%  0.0%    (0-9)    0.00      0.00

Mean frequencies, and the share of lines that fixed or lost a variant
  Favored  Start    End  Fixed  Lost  Lost in controls
      adh  25.7%  25.8%   0.0%  0.0%              0.0%
  Neutral markers that lost a variant, per line: 0.00 of 3 (0.00 in controls)

Neutral markers carried along, with 4 replicates: none

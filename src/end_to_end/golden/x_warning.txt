1 marker on 1 chromosome, 8 founders, 80 reads per marker, seed 1
Trials: 99 neutral to set thresholds, 40 with the advantages, 40 neutral controls
Favored: g, advantage 0.1, dominance 0
Minimum: 2 replicates
Warning: X is bred as an autosome, so results for its markers may be far off

Replicates needed to detect each variant in 80% of trials, with 5% false alarms
  Flies  Generations       g  Replicates  Cost
    200           20  over 2           -     -

No plan. Nearest: 2 replicates of 200 flies, 20 generations, 80 reads, costing 80.00
  Favored        Detected       Rechecked
        g  17.5%   (9-32)  12.5%   (5-26)

== 200 flies, 20 generations ==

Detection rates (95% interval), and neutral markers flagged per trial
  Replicates  Threshold  False alarms               g  Linked  Unlinked
           1      10.60          5.0%   5.0%   (1-17)    0.00      0.00
           2       7.48         17.5%  17.5%   (9-32)    0.00      0.00

Mean frequencies, and the share of lines that fixed or lost a variant
  Favored  Start    End  Fixed  Lost  Lost in controls
        g  12.7%  18.0%   0.0%  1.3%              1.3%

Neutral markers carried along, with 2 replicates: none

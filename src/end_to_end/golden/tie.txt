4 markers on 3 chromosomes, 4 founders, 50 reads per marker, seed 9223372036854775807
Trials: 99 neutral to set thresholds, 40 with the advantages, 40 neutral controls
Favored: adh, advantage 1, dominance 0.5

Replicates needed to detect each variant in 80% of trials, with 5% false alarms
  Flies  Generations     adh  Replicates    Cost
     40            4  over 2           -       -
     40            5       2           2  100.00
    100            4       2           2  100.00
    100            5       2           2  100.00

Plan: 2 replicates of 100 flies, 4 generations, 50 reads, costing 100.00
  Favored        Detected       Rechecked
      adh  87.5%  (74-95)  95.0%  (83-99)

== 40 flies, 4 generations ==

Detection rates (95% interval), and neutral markers flagged per trial
  Replicates  Threshold  False alarms             adh  Linked  Unlinked
           1      14.77          0.0%  27.5%  (16-43)    0.10      0.00
           2      15.69          2.5%  62.5%  (47-76)    0.17      0.03

Mean frequencies, and the share of lines that fixed or lost a variant
  Favored  Start    End  Fixed  Lost  Lost in controls
      adh  25.6%  57.7%   0.0%  0.0%              0.0%
  Neutral markers that lost a variant, per line: 0.00 of 3 (0.00 in controls)

Neutral markers carried along, with 2 replicates: 1
  Marker  Neighbor    cM  Start    End  Flagged
    near       adh  6.00  50.8%  70.7%    17.5%

== 40 flies, 5 generations ==

Detection rates (95% interval), and neutral markers flagged per trial
  Replicates  Threshold  False alarms             adh  Linked  Unlinked
           1      18.05          5.0%  40.0%  (26-55)    0.13      0.03
           2      19.12          2.5%  80.0%  (65-90)    0.30      0.07

Mean frequencies, and the share of lines that fixed or lost a variant
  Favored  Start    End  Fixed  Lost  Lost in controls
      adh  25.6%  65.8%   0.0%  0.0%              0.0%
  Neutral markers that lost a variant, per line: 0.00 of 3 (0.00 in controls)

Neutral markers carried along, with 2 replicates: 1
  Marker  Neighbor    cM  Start    End  Flagged
    near       adh  6.00  50.8%  74.9%    30.0%

== 100 flies, 4 generations ==

Detection rates (95% interval), and neutral markers flagged per trial
  Replicates  Threshold  False alarms             adh  Linked  Unlinked
           1       9.00          2.5%  65.0%  (50-78)    0.17      0.03
           2       9.68          2.5%  87.5%  (74-95)    0.53      0.05

Mean frequencies, and the share of lines that fixed or lost a variant
  Favored  Start    End  Fixed  Lost  Lost in controls
      adh  25.2%  57.8%   0.0%  0.0%              0.0%
  Neutral markers that lost a variant, per line: 0.00 of 3 (0.00 in controls)

Neutral markers carried along, with 2 replicates: 1
  Marker  Neighbor    cM  Start    End  Flagged
    near       adh  6.00  50.7%  71.0%    52.5%

== 100 flies, 5 generations ==

Detection rates (95% interval), and neutral markers flagged per trial
  Replicates  Threshold  False alarms              adh  Linked  Unlinked
           1      10.40          2.5%   70.0%  (55-82)    0.28      0.05
           2      10.87          7.5%  100.0% (91-100)    0.60      0.05

Mean frequencies, and the share of lines that fixed or lost a variant
  Favored  Start    End  Fixed  Lost  Lost in controls
      adh  25.2%  65.8%   0.0%  0.0%              0.0%
  Neutral markers that lost a variant, per line: 0.00 of 3 (0.00 in controls)

Neutral markers carried along, with 2 replicates: 1
  Marker  Neighbor    cM  Start    End  Flagged
    near       adh  6.00  50.7%  75.6%    60.0%

4 markers on 3 chromosomes, 4 founders, 1, 20 or 100 reads per marker, seed 1
Trials: 99 neutral to set thresholds, 40 with the advantages, 40 neutral controls
Favored: adh, advantage 0.3, dominance 0.5

Replicates needed to detect each variant in 80% of trials, with 5% false alarms
  Flies  Generations  Reads     adh
     60           10      1  over 2
     60           10     20  over 2
     60           10    100  over 2

== 60 flies, 10 generations, 1 read ==

Detection rates (95% interval), and neutral markers flagged per trial
  Replicates  Threshold  False alarms            adh  Linked  Unlinked
           1       1.00          0.0%  0.0%    (0-9)    0.00      0.00
           2       2.00          0.0%  0.0%    (0-9)    0.00      0.00

Mean frequencies, and the share of lines that fixed or lost a variant
  Favored  Start    End  Fixed  Lost  Lost in controls
      adh  24.9%  55.1%   0.0%  1.3%              0.0%
  Neutral markers that lost a variant, per line: 0.00 of 3 (0.00 in controls)

Neutral markers carried along, with 2 replicates: none

== 60 flies, 10 generations, 20 reads ==

Detection rates (95% interval), and neutral markers flagged per trial
  Replicates  Threshold  False alarms             adh  Linked  Unlinked
           1      10.71          0.0%  17.5%   (9-32)    0.05      0.00
           2      10.25          5.0%  32.5%  (20-48)    0.10      0.03

Mean frequencies, and the share of lines that fixed or lost a variant
  Favored  Start    End  Fixed  Lost  Lost in controls
      adh  24.9%  55.1%   0.0%  1.3%              0.0%
  Neutral markers that lost a variant, per line: 0.00 of 3 (0.00 in controls)

Neutral markers carried along, with 2 replicates: 1
  Marker  Neighbor    cM  Start    End  Flagged
    near       adh  6.00  49.8%  67.0%    10.0%

== 60 flies, 10 generations, 100 reads ==

Detection rates (95% interval), and neutral markers flagged per trial
  Replicates  Threshold  False alarms             adh  Linked  Unlinked
           1      34.97          2.5%  27.5%  (16-43)    0.07      0.00
           2      33.53          2.5%  65.0%  (50-78)    0.10      0.00

Mean frequencies, and the share of lines that fixed or lost a variant
  Favored  Start    End  Fixed  Lost  Lost in controls
      adh  24.9%  55.1%   0.0%  1.3%              0.0%
  Neutral markers that lost a variant, per line: 0.00 of 3 (0.00 in controls)

Neutral markers carried along, with 2 replicates: 1
  Marker  Neighbor    cM  Start    End  Flagged
    near       adh  6.00  49.8%  67.0%    10.0%

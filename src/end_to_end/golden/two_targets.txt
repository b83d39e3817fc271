4 markers on 3 chromosomes, 4 founders, 15 or 60 reads per marker, seed 1
Trials: 99 neutral to set thresholds, 40 with the advantages, 40 neutral controls
Favored: adh, advantage 0.4, dominance 0.5
Favored: hsp, advantage 0.3, dominance 0.5
Favored: far, advantage 0, dominance 0.5

Replicates needed to detect each variant in 80% of trials, with 5% false alarms
  Flies  Generations  Reads     adh     hsp     far  Replicates    Cost
     40           10     15  over 5  over 5  over 5           -       -
     40           10     60       3  over 5  over 5           -       -
    120           10     15       4  over 5  over 5           -       -
    120           10     60       2       3  over 5           3  840.00

Plan: 3 replicates of 120 flies, 10 generations, 60 reads, costing 840.00
  Favored        Detected        Rechecked
      adh  97.5% (87-100)  100.0% (91-100)
      hsp  90.0%  (77-96)   77.5%  (62-88)

== 40 flies, 10 generations, 15 reads ==

Detection rates (95% interval), and neutral markers flagged per trial
  Replicates  Threshold  False alarms             adh             hsp            far  Linked  Unlinked
           1       9.28          5.0%  25.0%  (14-40)   5.0%   (1-17)  0.0%    (0-9)    0.03      0.00
           2      11.29          7.5%  25.0%  (14-40)  17.5%   (9-32)  2.5%   (0-13)    0.07      0.00
           3      10.51          7.5%  40.0%  (26-55)  37.5%  (24-53)  0.0%    (0-9)    0.13      0.00
           4      11.18          7.5%  52.5%  (37-67)  35.0%  (22-50)  2.5%   (0-13)    0.15      0.00
           5      10.76          5.0%  75.0%  (60-86)  65.0%  (50-78)  0.0%    (0-9)    0.20      0.00

Mean frequencies, and the share of lines that fixed or lost a variant
  Favored  Start    End  Fixed  Lost  Lost in controls
      adh  25.5%  56.6%   0.0%  0.0%              1.5%
      hsp  49.8%  75.0%   1.5%  0.0%              0.0%
      far  49.4%  45.8%   0.0%  0.0%              0.0%
  Neutral markers that lost a variant, per line: 0.00 of 1 (0.00 in controls)

Neutral markers carried along, with 5 replicates: 1
  Marker  Neighbor    cM  Start    End  Flagged
    near       adh  6.00  50.2%  65.1%    20.0%

== 40 flies, 10 generations, 60 reads ==

Detection rates (95% interval), and neutral markers flagged per trial
  Replicates  Threshold  False alarms             adh             hsp            far  Linked  Unlinked
           1      22.57          5.0%  32.5%  (20-48)  17.5%   (9-32)  2.5%   (0-13)    0.07      0.00
           2      26.44          0.0%  60.0%  (45-74)  32.5%  (20-48)  2.5%   (0-13)    0.10      0.00
           3      25.47          2.5%  80.0%  (65-90)  55.0%  (40-69)  0.0%    (0-9)    0.10      0.00
           4      26.21          5.0%  82.5%  (68-91)  67.5%  (52-80)  0.0%    (0-9)    0.15      0.00
           5      29.05          2.5%  90.0%  (77-96)  77.5%  (62-88)  0.0%    (0-9)    0.20      0.00

Mean frequencies, and the share of lines that fixed or lost a variant
  Favored  Start    End  Fixed  Lost  Lost in controls
      adh  25.5%  56.6%   0.0%  0.0%              1.5%
      hsp  49.8%  75.0%   1.5%  0.0%              0.0%
      far  49.4%  45.8%   0.0%  0.0%              0.0%
  Neutral markers that lost a variant, per line: 0.00 of 1 (0.00 in controls)

Neutral markers carried along, with 5 replicates: 1
  Marker  Neighbor    cM  Start    End  Flagged
    near       adh  6.00  50.2%  65.1%    20.0%

== 120 flies, 10 generations, 15 reads ==

Detection rates (95% interval), and neutral markers flagged per trial
  Replicates  Threshold  False alarms             adh             hsp            far  Linked  Unlinked
           1       8.29          2.5%  27.5%  (16-43)  10.0%   (4-23)  0.0%    (0-9)    0.03      0.00
           2       9.62          2.5%  40.0%  (26-55)  17.5%   (9-32)  2.5%   (0-13)    0.07      0.00
           3       7.55          5.0%  70.0%  (55-82)  55.0%  (40-69)  5.0%   (1-17)    0.20      0.00
           4       8.47          7.5%  87.5%  (74-95)  52.5%  (37-67)  2.5%   (0-13)    0.15      0.00
           5       9.27         10.0%  87.5%  (74-95)  62.5%  (47-76)  5.0%   (1-17)    0.20      0.00

Mean frequencies, and the share of lines that fixed or lost a variant
  Favored  Start    End  Fixed  Lost  Lost in controls
      adh  25.2%  59.7%   0.0%  0.0%              0.0%
      hsp  50.0%  74.4%   0.0%  0.0%              0.0%
      far  49.8%  45.1%   0.0%  0.0%              0.0%
  Neutral markers that lost a variant, per line: 0.00 of 1 (0.00 in controls)

Neutral markers carried along, with 5 replicates: 1
  Marker  Neighbor    cM  Start    End  Flagged
    near       adh  6.00  50.0%  66.9%    20.0%

== 120 flies, 10 generations, 60 reads ==

Detection rates (95% interval), and neutral markers flagged per trial
  Replicates  Threshold  False alarms              adh             hsp            far  Linked  Unlinked
           1      16.00          2.5%   52.5%  (37-67)  25.0%  (14-40)  0.0%    (0-9)    0.03      0.00
           2      15.41          2.5%   82.5%  (68-91)  57.5%  (42-71)  0.0%    (0-9)    0.20      0.00
           3      12.38          7.5%   97.5% (87-100)  90.0%  (77-96)  0.0%    (0-9)    0.38      0.00
           4      15.79          2.5%  100.0% (91-100)  95.0%  (83-99)  0.0%    (0-9)    0.42      0.00
           5      17.08          0.0%  100.0% (91-100)  92.5%  (80-97)  0.0%    (0-9)    0.53      0.00

Mean frequencies, and the share of lines that fixed or lost a variant
  Favored  Start    End  Fixed  Lost  Lost in controls
      adh  25.2%  59.7%   0.0%  0.0%              0.0%
      hsp  50.0%  74.4%   0.0%  0.0%              0.0%
      far  49.8%  45.1%   0.0%  0.0%              0.0%
  Neutral markers that lost a variant, per line: 0.00 of 1 (0.00 in controls)

Neutral markers carried along, with 5 replicates: 1
  Marker  Neighbor    cM  Start    End  Flagged
    near       adh  6.00  50.0%  66.9%    52.5%

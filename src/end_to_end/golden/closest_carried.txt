20 markers on 1 chromosome, 2 founders, 80 reads per marker, seed 1
Trials: 99 neutral to set thresholds, 40 with the advantages, 40 neutral controls
Favored: m6, advantage 0.3, dominance 0.5
Favored: m16, advantage 0.3, dominance 0.5

Replicates needed to detect each variant in 80% of trials, with 5% false alarms
  Flies  Generations  m6  m16
    300           20   1    1

== 300 flies, 20 generations ==

Detection rates (95% interval), and neutral markers flagged per trial
  Replicates  Threshold  False alarms               m6              m16  Linked  Unlinked
           1      21.40          2.5%  100.0% (91-100)  100.0% (91-100)   18.00      0.00
           2      18.45          5.0%  100.0% (91-100)  100.0% (91-100)   18.00      0.00

Mean frequencies, and the share of lines that fixed or lost a variant
  Favored  Start    End  Fixed  Lost  Lost in controls
       m6  49.9%  99.1%  13.8%  0.0%              0.0%
      m16  49.9%  99.0%  11.3%  0.0%              0.0%
  Neutral markers that lost a variant, per line: 1.93 of 18 (0.00 in controls)

Neutral markers carried along, with 2 replicates: 18 (the 10 most often flagged)
  Marker  Neighbor    cM  Start    End  Flagged
      m5        m6  0.10  49.9%  99.1%   100.0%
      m7        m6  0.10  49.9%  99.1%   100.0%
     m15       m16  0.10  49.9%  99.0%   100.0%
     m17       m16  0.10  49.9%  98.8%   100.0%
      m4        m6  0.20  49.9%  99.0%   100.0%
      m8        m6  0.20  49.9%  99.1%   100.0%
     m14       m16  0.20  49.9%  99.0%   100.0%
     m18       m16  0.20  49.9%  98.7%   100.0%
      m3        m6  0.30  49.9%  98.9%   100.0%
      m9        m6  0.30  49.9%  99.1%   100.0%

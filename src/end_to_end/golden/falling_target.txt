2 markers on 1 chromosome, 2 founders, 80 reads per marker, seed 1
Trials: 99 neutral to set thresholds, 40 with the advantages, 40 neutral controls
Favored: strong, advantage 0.3, dominance 0.5
Favored: weak, advantage 0.01, dominance 0.5

Replicates needed to detect each variant in 80% of trials, with 5% false alarms
  Flies  Generations  strong    weak  Replicates  Cost
    300           40       1  over 2           -     -

No plan. Nearest: 1 replicate of 300 flies, 40 generations, 80 reads, costing 40.00
  Favored         Detected        Rechecked
   strong  100.0% (91-100)  100.0% (91-100)
     weak    0.0%    (0-9)    0.0%    (0-9)

== 300 flies, 40 generations ==

Detection rates (95% interval), and neutral markers flagged per trial
  Replicates  Threshold  False alarms           strong           weak  Linked  Unlinked
           1      17.88          2.5%  100.0% (91-100)  0.0%    (0-9)    0.00      0.00
           2      13.52         10.0%  100.0% (91-100)  0.0%    (0-9)    0.00      0.00

Mean frequencies, and the share of lines that fixed or lost a variant
  Favored  Start    End  Fixed   Lost  Lost in controls
   strong  49.9%  99.3%  46.3%   0.0%              0.0%
     weak  50.1%   1.5%   0.0%  38.8%              0.0%

Neutral markers carried along, with 2 replicates: none

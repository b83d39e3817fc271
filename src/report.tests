import random
import ./by_replicates { ByReplicates }
import ./findings { Fate, Flags, Tally }
import ./samples { made_up_advice, made_up_comparison, made_up_results, stock_of }
import ./selection { Favored }

test "the whole report, worked out by hand" {
  expect report_text(made_up_results()) == """
    4 markers on 2 chromosomes, 8 founders, 30 reads per marker, seed 7
    Trials: 19 neutral to set thresholds, 10 with the advantages, 10 neutral controls
    Favored: m0, advantage 0.5, dominance 0.5

    Replicates needed to detect each variant in 87.5% of trials, with 10% false alarms
      Flies  Generations  m0
          5            8   2

    == 5 flies, 8 generations ==

    Detection rates (95% interval), and neutral markers flagged per trial
      Replicates  Threshold  False alarms              m0  Linked  Unlinked
               1      12.50          0.0%  50.0%  (24-76)    0.40      0.00
               2      14.25         10.0%  90.0%  (60-98)    0.70      0.20

    Mean frequencies, and the share of lines that fixed or lost a variant
      Favored  Start    End  Fixed  Lost  Lost in controls
           m0  25.0%  90.0%  60.0%  5.0%             40.0%
      Neutral markers that lost a variant, per line: 0.90 of 2 (0.65 in controls)

    Neutral markers carried along, with 2 replicates: 1
      Marker  Neighbor    cM  Start    End  Flagged
          m1        m0  0.50  26.0%  85.0%    70.0%

    """
}

test "each favored variant and each design has its own results, worked out by hand" {
  expect report_text(made_up_comparison()) == """
    5 markers on 3 chromosomes, 4 founders, 100 reads per marker, seed -3
    Trials: 9 neutral to set thresholds, 10 with the advantages, 10 neutral controls
    Favored: m3, advantage 0.2, dominance 1
    Favored: m1, advantage 0.4, dominance 0.5

    Replicates needed to detect each variant in 60% of trials, with 20% false alarms
      Flies  Generations      m3  m1
          5            8  over 2   2
         10           20       1   2

    == 5 flies, 8 generations ==

    Detection rates (95% interval), and neutral markers flagged per trial
      Replicates  Threshold  False alarms              m3              m1  Linked  Unlinked
               1      12.50         20.0%  20.0%   (6-51)  30.0%  (11-60)    0.10      0.00
               2      14.25         10.0%  50.0%  (24-76)  60.0%  (31-83)    0.60      0.10

    Mean frequencies, and the share of lines that fixed or lost a variant
      Favored  Start    End  Fixed   Lost  Lost in controls
           m3  52.0%  70.0%  25.0%   0.0%             25.0%
           m1  25.0%  75.0%  30.0%  10.0%             40.0%
      Neutral markers that lost a variant, per line: 0.85 of 3 (0.70 in controls)

    Neutral markers carried along, with 2 replicates: 1
      Marker  Neighbor    cM  Start    End  Flagged
          m0        m1  1.50  45.0%  65.0%    40.0%

    == 10 flies, 20 generations ==

    Detection rates (95% interval), and neutral markers flagged per trial
      Replicates  Threshold  False alarms               m3              m1  Linked  Unlinked
               1       9.75          0.0%   70.0%  (40-89)  50.0%  (24-76)    0.50      0.10
               2      10.05         30.0%  100.0% (72-100)  80.0%  (49-94)    1.20      0.00

    Mean frequencies, and the share of lines that fixed or lost a variant
      Favored  Start    End  Fixed  Lost  Lost in controls
           m3  48.0%  95.0%  70.0%  0.0%             15.0%
           m1  26.0%  85.0%  45.0%  5.0%             30.0%
      Neutral markers that lost a variant, per line: 0.70 of 3 (0.25 in controls)

    Neutral markers carried along, with 2 replicates: 2
      Marker  Neighbor    cM  Start    End  Flagged
          m2        m3  4.00  51.0%  90.0%    90.0%
          m0        m1  1.50  49.0%  70.0%    30.0%

    """
}

test "with prices, the summary ends with the most replicates that a target needs, and their cost" {
  // The dearer design is over this budget, and is still reported.
  expect summary(made_up_advice(100)) == """
    Replicates needed to detect each variant in 60% of trials, with 20% false alarms
      Flies  Generations      m3  m1  Replicates    Cost
          5            8  over 2   2           -       -
         10           20       1   2           2  212.01

    """
}

test "the plan or the nearest follows the summary, with its targets in their order" {
  expect report_text(made_up_advice(212.01)).split_text("\n\n").list()[2] == """
    Plan: 2 replicates of 10 flies, 20 generations, 100 reads, costing 212.01
      Favored         Detected       Rechecked
           m3  100.0% (72-100)  80.0%  (49-94)
           m1   80.0%  (49-94)  20.0%   (6-51)
    """
  expect report_text(made_up_advice(52)).split_text("\n\n").list()[2] == """
    No plan. Nearest: 1 replicate of 5 flies, 8 generations, 100 reads, costing 26.01
      Favored        Detected       Rechecked
           m3  20.0%   (6-51)  80.0%  (49-94)
           m1  30.0%  (11-60)  20.0%   (6-51)
    """
}

test "every coverage in the first line has its thousands grouped, as a single one does" {
  expect coverages_text(Results { ..made_up_results(), coverages: [1000] }) == "1,000 reads"
  expect coverages_text(Results { ..made_up_results(), coverages: [5, 1000, 2000] })
    == "5, 1,000 or 2,000 reads"
}

test "a marker that's only flagged as often as chance allows isn't carried along" {
  var results = made_up_results()
  results.findings[0].selection.flags.at(2).by_marker[1] = 1
  expect report_text(results).ends_with("Neutral markers carried along, with 2 replicates: none\n")
}

test "a variant with no advantage isn't said to carry a marker along" {
  var results = made_up_results()
  results.favored[0].advantage = 0.0
  expect report_text(results).ends_with("Neutral markers carried along, with 2 replicates: none\n")
}

test "a long list of carried markers is cut to the most often flagged" {
  var results = made_up_results()
  results.stock = stock_of(List.filled_by(13, at => ("2", F64(at))), ["1111111111111"])
  results.findings[0].control.fates = List.filled(13, Fate {})
  results.findings[0].selection = Tally {
    fates: List.filled(13, Fate {}),
    flags: ByReplicates.filled_by(2, _ => Flags {
      by_marker: [10, 2, 3, 4, 5, 6, 7, 8, 9, 10, 9, 3, 2],
    }),
  }

  lines = carried_text(results, results.findings[0], results.roles()).lines()
  expect lines[0]
    == "Neutral markers carried along, with 2 replicates: 12 (the 10 most often flagged)"
  expect lines[2..].map(line => line.trim().cut(' ').0)
    == ["m9", "m8", "m10", "m7", "m6", "m5", "m4", "m3", "m2", "m11"]
}

test "carried markers are ranked by their flags, then the cM shown, then their order" (seed: Int) {
  // The gaps are thousandths of a cM, so many distances look alike, or are halfway between two.
  var rng = random.new(seed), results = made_up_results()
  thousandths = List.filled_by(25, _ => rng.below(40) + [0, 2650, 12_000][rng.below(3)]).sorted()
  places = thousandths.map(place => F64(place) / 1000.0)
  favored = [rng.below(12), rng.between(12, 24)]
  flagged = List.filled_by(25, _ => rng.between(9, 10))
  results.stock = stock_of(places.map(place => ("2", place)), ["1".repeat(25)])
  results.favored = favored.map(marker => Favored { marker, advantage: 0.5, dominance: 0.5 })
  results.findings[0].control.fates = List.filled(25, Fate {})
  results.findings[0].selection = Tally {
    fates: List.filled(25, Fate {}),
    flags: ByReplicates.filled_by(2, _ => Flags { by_marker: flagged }),
  }

  var ranks = List<(Int, Text, Int)>()
  for marker, place in places {
    if favored.has(marker) { continue }
    distance = min((place - places[favored[0]]).abs(), (place - places[favored[1]]).abs())
    ranks.push((-flagged[marker], distance.to_fixed(2).pad_start(5), marker))
  }

  rows = carried_text(results, results.findings[0], results.roles())
    .lines()[2..]
    .map(row => row.words().list())
  expect rows.map(cells => "{cells[0]} at {cells[2]}")
    == ranks.sorted()[..10].map(((_, shown, marker)) => "m{marker} at {shown.trim()}")
}

test "an interval stays within 0 and 100" {
  expect percent_with_interval(0, 200) == "0.0%    (0-2)"
  expect percent_with_interval(200, 200) == "100.0% (98-100)"
}

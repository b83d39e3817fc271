import ./samples { fits_chance, scores_at, small_study, wide_study }

const method = Method { calibration_trials: 19, judged_trials: 40, false_alarms: 0.05, power: 0.8 }

fn needed(detections: [Int]) -> Int? {
  flags = ByReplicates { values: detections.map(trials => Flags { by_marker: [trials] }) }
  tally = Tally { fates: [], flags }
  tally.replicates_needed(0, method)
}

test "the replicates needed are the fewest from which the power is always reached" {
  expect needed([32, 40]) == 1
  expect needed([10, 31, 32, 40]) == 3
  expect needed([10, 33, 31, 40]) == 4
  expect needed([10, 33, 31]) is none
}

test "a detection rate that's a fraction of a trial short isn't enough" {
  flags = ByReplicates { values: [32, 33].map(trials => Flags { by_marker: [0, trials] }) }
  tally = Tally { fates: [], flags }
  expect tally.replicates_needed(1, Method { ..method, power: 0.800001 }) == 2
  expect tally.replicates_needed(1, Method { ..method, power: 0.825001 }) is none
}

test "the tallies match a plain count of the same trials" {
  study = small_study()
  purpose = each(Purpose.control, Purpose.selection)
  trials = List.filled_by(40, number => run_trial(study, TrialId { purpose, number }))
  neutral =
    List.filled_by(19, number => run_trial(study, TrialId { purpose: :calibration, number }))
  for stage, finding in run_study(study, method) {
    expect (finding.population, finding.generations) == (30, [3, 8][stage])
    tally = if purpose == :control { finding.control } else { finding.selection }
    for replicates in 1..=4 {
      // At 5%, 19 neutral trials make their very highest score the threshold.
      threshold =
        neutral.flat_map(trial => scores_at(trial, stage).at(replicates)).max() else panic("empty")
      expect finding.thresholds.at(replicates) == threshold
      scores = trials.map(trial => scores_at(trial, stage).at(replicates))
      expect tally.flags.at(replicates) == Flags {
        by_marker: List.filled_by(4, marker => scores.count(row => row[marker] > threshold)),
        at_all: scores.count(row => row.any(score => score > threshold)),
      }
    }

    starts = trials.flat_map(trial => trial.lines.map(line => line.founded))
    ends = trials.flat_map(trial => trial.lines.map(line => line.stages[stage]))
    expect tally.fates == List.filled_by(4, marker => Fate {
      ones_at_start: starts.sum(line => line.counts[marker].ones),
      ones_at_end: ends.sum(line => line.counts[marker].ones),
      lost: ends.count(line => line.counts[marker].ones == 0),
      fixed: ends.count(line => line.counts[marker].ones == 60),
    })
  }
}

test "each of many trials is used once" {
  study = Study { ..small_study(), population: 4, generations: [1], replicates: 2, coverages: [12] }

  many = Method { ..method, calibration_trials: 2999, judged_trials: 3001, false_alarms: 0.002 }
  finding = run_study(study, many)[0]
  expect finding.thresholds.at(2) == peaks(study, :calibration, 2999).sorted().reversed()[5]

  ends = List
    .filled_by(3001, number => run_trial(study, TrialId { purpose: :selection, number }))
    .flat_map(trial => trial.lines.map(line => line.stages[0]))
  expect finding.selection.fates.map(fate => fate.ones_at_end)
    == List.filled_by(4, marker => ends.sum(line => line.counts[marker].ones))
}

test "thresholds and alarms go by every marker, at any rate of false alarms" {
  // Of 199 neutral peaks and one more, 1% is the highest two.
  (false_alarms, rank) = each((Share(0.005), 1), (0.01, 2), (0.049, 9), (0.05, 10), (0.5, 100))
  study = wide_study()
  finding = run_study(study, Method { ..method, calibration_trials: 199, false_alarms })[0]
  threshold = peaks(study, :calibration, 199).sorted().reversed()[rank - 1]
  expect finding.thresholds.at(2) == threshold
  expect finding.control.flags.at(2).at_all
    == peaks(study, :control, 40).count(peak => peak > threshold)
  expect finding.selection.flags.at(2).at_all
    == peaks(study, :selection, 40).count(peak => peak > threshold)
}

// Each trial's highest score, with two lines.
fn peaks(study: Study, purpose: Purpose, trials: Amount) -> List<Score> {
  List.filled_by(trials, number => {
    scores_at(run_trial(study, TrialId { purpose, number }), 0).at(2).max() else panic("empty")
  })
}

test "controls raise false alarms at the rate asked for" {
  // Each study judges one control, so that every alarm is against a threshold of its own.
  var alarms = 0
  for seed in 0..1000 {
    study = Study { ..small_study(), population: 10, generations: [3], replicates: 2, seed }
    quick = Method { ..method, calibration_trials: 9, judged_trials: 1, false_alarms: 0.2 }
    alarms += run_study(study, quick)[0].control.flags.at(2).at_all
  }

  expect fits_chance(alarms, 1000, 0.2)
}

test "more lines find a favored variant and its neighbor, but not an unlinked marker" {
  flags = run_study(small_study(), Method { ..method, calibration_trials: 99 })[1].selection.flags
  expect flags.at(1).by_marker[0] < flags.at(4).by_marker[0]
  expect flags.at(4).by_marker[0] >= 30 and flags.at(4).by_marker[1] >= 30
  expect flags.at(4).by_marker[2] <= 4 and flags.at(4).by_marker[3] == 0
}

test "a recheck finds what a whole study with the next seed does" {
  (seed, next) = each((1, 2), (-1, 0), (Int.min_value(), Int.min_value() + 1), (Int.max_value(), 0))
  study = Study { ..small_study(), population: 10, replicates: 3, coverages: [5, 30], seed }
  for finding in run_study(Study { ..study, seed: next }, method) {
    for replicates in 1..=3 {
      expect recheck(study, finding.experiment(replicates), method)
        == finding.selection.flags.at(replicates)
    }
  }
}

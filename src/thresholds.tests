import ./samples { small_study }

fn one_to(last: Int) -> List<Score> { List.filled_by(last, at => Score.units(100 * (last - at))) }

test "the threshold is the neutral peak that leaves the rate asked for" {
  expect pick_threshold(one_to(19), 0.05) == 19
  expect pick_threshold(one_to(38), 0.05) == 38
  expect pick_threshold(one_to(39), 0.05) == 38
  expect pick_threshold(one_to(999), 0.05) == 950
  expect pick_threshold(one_to(3), 0.999999) == 1
}

test "a rarer false alarm takes more neutral trials" {
  expect [fewest_trials(0.9), fewest_trials(0.05), fewest_trials(0.03)] == [1, 19, 33]
}

test "if any one of the neutral trials is the one judged, few enough raise a false alarm" (
  units: List<u8>,
) {
  peaks = units.map(unit => Score.units(unit % 8))  // These have many ties.
  if peaks.size <= fewest_trials(0.25) { return }
  var alarms = 0
  for at, peak in peaks {
    if peak > pick_threshold(peaks[..at] + peaks[at + 1..], 0.25) { alarms += 1 }
  }

  expect 4 * alarms <= peaks.size
}

test "the advantages have no effect on the thresholds" {
  neutral = Study { ..small_study(), favored: [] }
  expect calibrate(small_study(), 19, 0.05) == calibrate(neutral, 19, 0.05)
}

test "a score that only equals the threshold isn't flagged" {
  // Every score is 0 when the founders are all alike.
  var study = small_study()
  study.stock.founders.truncate(1)
  trial = run_trial(study, TrialId { purpose: :selection, number: 0 })
  expect calibrate(study, 19, 0.05).judge(trial, DesignId { stage: 1, depth: 0 }, 4)
    == [false, false, false, false]
}

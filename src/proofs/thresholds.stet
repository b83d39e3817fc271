// Why thresholds keep to the rate of false alarms, on average over the trials that set them.
part of thresholds

// A neutral trial's highest score, and the threshold that it's judged by.
pub data Judged { peak: Score, threshold: Score }

// Take any neutral trials, and judge each by a threshold that was picked from all the others. The
// share that raise an alarm keeps to the rate asked for, even with ties. A control is bred just as
// a calibration trial is, so it's as likely to be any one of them.
pub proof fn false_alarms_are_rare(trials: [Judged], false_alarms: Share) {
  require every at, trial in trials {
    is_high_enough(trial.threshold, other_peaks(trials, at), false_alarms)
  }

  claim trials.count(trial => trial.peak > trial.threshold) * whole
    <= false_alarms.units * trials.size

  // Of the trials that raised an alarm, take the one with the lowest threshold. Every other alarm's
  // peak is above that threshold too, and it was picked so that few are.
  if trials.any(trial => trial.peak > trial.threshold) {
    at = lowest_alarm(trials)
    lowest = trials[at].threshold
    others = trials[..at] + trials[at + 1..]
    count_without(trials, at, trial => trial.peak > trial.threshold)
    prove others.count(trial => trial.peak > trial.threshold)
      <= others.count(trial => trial.peak > lowest)
    prove others.count(trial => trial.peak > lowest)
      == other_peaks(trials, at).count(peak => peak > lowest)
  }
}

spec fn other_peaks(trials: [Judged], at: Int) -> [Score] {
  require 0 <= at < trials.size

  (trials[..at] + trials[at + 1..]).map(trial => trial.peak)
}

spec fn lowest_alarm(trials: [Judged]) -> Int {
  claim if trials.any(trial => trial.peak > trial.threshold) {
    0 <= result < trials.size
      and trials[result].peak > trials[result].threshold
      and every trial in trials {
        trial.peak <= trial.threshold or trial.threshold >= trials[result].threshold
      }
  }

  trials.find_min_by(trial => (trial.peak <= trial.threshold, trial.threshold)) else 0
}

proof fn count_without(trials: [Judged], at: Int, is_counted: fn(Judged) -> Bool) {
  require 0 <= at < trials.size
  claim trials.count(is_counted)
    == (trials[..at] + trials[at + 1..]).count(is_counted) + Int(is_counted(trials[at]))
}

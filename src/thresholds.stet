// The chance thresholds: how high a score has to be before drift is an unlikely reason for it.
part proofs/thresholds

import parallel
import ./amount { Amount }
import ./by_replicates { ByReplicates }
import ./reads { Score }
import ./study { Study }
import ./trial { Trial, TrialId, run_trial }

pub type Share = Decimal(6) where 0 < it < 1, "has to be above 0 and below 1"

// A Share's units in the whole.
pub const whole = 1_000_000

// With fewer neutral trials than this, even their highest score is beaten too often.
pub fn fewest_trials(false_alarms: Share) -> Int {
  claim result >= 1
  claim false_alarms.units * (result + 1) >= whole and false_alarms.units * result < whole

  whole.ceil_div(false_alarms.units) - 1
}

// Picks a threshold from each neutral trial's highest score. One more neutral trial is as likely to
// rank anywhere among these n, so if k of them reach the threshold, its chance of beating the
// threshold is at most k / (n + 1).
fn pick_threshold(peaks: [Score], false_alarms: Share) -> Score {
  require peaks.size >= fewest_trials(false_alarms)
  claim peaks.has(result)

  // It's high enough to keep to the rate of false alarms,
  claim is_high_enough(result, peaks, false_alarms)

  // and no lower one would be.
  claim (peaks.count(peak => peak >= result) + 1) * whole > false_alarms.units * (peaks.size + 1)

  rank = false_alarms.units * (peaks.size + 1) / whole
  peaks.sorted()[peaks.size - rank]
}

spec fn is_high_enough(threshold: Score, peaks: [Score], false_alarms: Share) -> Bool {
  (peaks.count(peak => peak > threshold) + 1) * whole <= false_alarms.units * (peaks.size + 1)
}

// A threshold for each stage, depth and number of lines. Only `calibrate` can make one.
pub type Thresholds { by_stage: List<List<ByReplicates<Score>>> }

pub fn calibrate(study: Study, trials: Amount, false_alarms: Share) -> Thresholds {
  require trials >= fewest_trials(false_alarms)
  claim before pick_threshold(peaks, rate) { peaks.size == trials and rate == false_alarms }

  peaks = parallel.filled_by(trials, number => {
    peaks_of(run_trial(study, TrialId { purpose: :calibration, number }))
  })

  Thresholds {
    by_stage: List.filled_by(study.generations.size, stage => {
      List.filled_by(study.coverages.size, depth => {
        ByReplicates.filled_by(study.replicates, replicates => {
          pick_threshold(peaks.map(trial => trial[stage][depth].at(replicates)), false_alarms)
        })
      })
    }),
  }
}

// The highest score of any marker, for each stage, depth and number of lines.
fn peaks_of(trial: Trial) -> List<List<ByReplicates<Score>>> {
  // Thresholds come from calibration trials alone.
  proved require trial.id.purpose == :calibration
  claim result.size == trial.stages.size
  claim every stage, outcome in trial.stages {
    result[stage].size == outcome.scores.size and every depth, by_replicates in outcome.scores {
      result[stage][depth].most() == by_replicates.most()
        and every replicates in 1..=by_replicates.most() {
          is_peak(result[stage][depth].at(replicates), by_replicates.at(replicates))
        }
    }
  }

  trial.stages.map(outcome => {
    outcome.scores.map(by_replicates => {
      by_replicates.map(scores => scores.max() else panic("a genome has a marker"))
    })
  })
}

spec fn is_peak(peak: Score, scores: [Score]) -> Bool {
  scores.has(peak) and every score in scores { score <= peak }
}

pub fn Thresholds.at(self, stage: Size, depth: Size, replicates: Int) -> Score {
  @by_stage[stage][depth].at(replicates)
}

// Returns which markers this trial flags, at this stage and depth and with this many lines.
pub fn Thresholds.judge(
  self,
  trial: Trial,
  stage: Size,
  depth: Size,
  replicates: Int,
) -> List<Bool> {
  // A trial that sets thresholds is never judged.
  proved require trial.id.purpose != :calibration

  // Each marker is flagged for its own score.
  claim result.size == trial.stages[stage].scores[depth].at(replicates).size
  claim every marker, score in trial.stages[stage].scores[depth].at(replicates) {
    result[marker] == (score > @at(stage, depth, replicates))
  }

  // A score of 0, which is what a target has if it didn't rise, is never flagged.
  claim every marker, score in trial.stages[stage].scores[depth].at(replicates) {
    if score == 0 { not result[marker] }
  }

  // A trial raises an alarm just when its peak beats the threshold, which was picked from peaks.
  claim every peak: Score {
    if is_peak(peak, trial.stages[stage].scores[depth].at(replicates)) {
      result.has(true) == (peak > @at(stage, depth, replicates))
    }
  }

  threshold = @at(stage, depth, replicates)
  trial.stages[stage].scores[depth].at(replicates).map(score => score > threshold)
}

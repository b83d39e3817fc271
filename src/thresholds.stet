// The chance thresholds: how high a score has to be before drift is an unlikely reason for it.
part proofs/thresholds

import parallel
import ./amount { Amount }
import ./by_design { ByDesign }
import ./by_replicates { ByReplicates }
import ./reads { Score }
import ./study { DesignId, Study }
import ./trial { Scores, Trial, TrialId, run_trial }

pub type Share = Decimal(6) where 0 < it < 1, "has to be above 0 and below 1"

// A Share's units in the whole.
pub const whole = 1_000_000

// With fewer neutral trials than this, even their highest score is beaten too often.
pub fn fewest_trials(false_alarms: Share) -> Int {
  claim result >= 1
  claim false_alarms.units * (result + 1) >= whole and false_alarms.units * result < whole

  whole.ceil_div(false_alarms.units) - 1
}

// Picks a threshold from each neutral trial's highest score. One more neutral trial is as likely to
// rank anywhere among these n, so if k of them reach the threshold, its chance of beating the
// threshold is at most k / (n + 1).
fn pick_threshold(peaks: [Score], false_alarms: Share) -> Score {
  require peaks.size >= fewest_trials(false_alarms)
  claim peaks.has(result)

  // It's high enough to keep to the rate of false alarms,
  claim is_high_enough(result, peaks, false_alarms)

  // and no lower one would be.
  claim (peaks.count(peak => peak >= result) + 1) * whole > false_alarms.units * (peaks.size + 1)

  rank = false_alarms.units * (peaks.size + 1) / whole
  peaks.sorted()[peaks.size - rank]
}

spec fn is_high_enough(threshold: Score, peaks: [Score], false_alarms: Share) -> Bool {
  (peaks.count(peak => peak > threshold) + 1) * whole <= false_alarms.units * (peaks.size + 1)
}

// Only `calibrate` can make these.
pub type Thresholds { by_design: ByDesign<ByReplicates<Score>> }

pub fn calibrate(study: Study, trials: Amount, false_alarms: Share) -> Thresholds {
  require trials >= fewest_trials(false_alarms)
  claim before pick_threshold(peaks, rate) { peaks.size == trials and rate == false_alarms }

  peaks = parallel.filled_by(trials, number => {
    peaks_of(run_trial(study, TrialId { purpose: :calibration, number }))
  })

  Thresholds {
    by_design: ByDesign.filled_by(study, design => {
      ByReplicates.filled_by(study.replicates, replicates => {
        pick_threshold(peaks.map(trial => trial.at(design).at(replicates)), false_alarms)
      })
    }),
  }
}

// The highest score of any marker.
fn peaks_of(trial: Trial) -> ByDesign<ByReplicates<Score>> {
  // Thresholds come from calibration trials alone.
  proved require trial.id.purpose == :calibration
  claim every design: DesignId { result.has(design) == trial.scores.has(design) }
  claim every design: DesignId {
    if result.has(design) { are_peaks(result.at(design), trial.scores.at(design)) }
  }

  trial.scores.map(scores => {
    scores.map(by_marker => by_marker.max() else panic("a genome has a marker"))
  })
}

spec fn are_peaks(peaks: ByReplicates<Score>, scores: Scores) -> Bool {
  peaks.most() == scores.most() and every replicates in 1..=peaks.most() {
    is_peak(peaks.at(replicates), scores.at(replicates))
  }
}

spec fn is_peak(peak: Score, scores: [Score]) -> Bool {
  scores.has(peak) and every score in scores { score <= peak }
}

pub fn Thresholds.at(self, design: DesignId, replicates: Int) -> Score {
  @by_design.at(design).at(replicates)
}

// Returns which markers this trial flags, with this design and this many lines.
pub fn Thresholds.judge(self, trial: Trial, design: DesignId, replicates: Int) -> List<Bool> {
  // A trial that sets thresholds is never judged.
  proved require trial.id.purpose != :calibration

  // Each marker is flagged for its own score.
  claim result.size == trial.scores.at(design).at(replicates).size
  claim every marker, score in trial.scores.at(design).at(replicates) {
    result[marker] == (score > @at(design, replicates))
  }

  // A score of 0, which is what a target has if it didn't rise, is never flagged.
  claim every marker, score in trial.scores.at(design).at(replicates) {
    if score == 0 { not result[marker] }
  }

  // A trial raises an alarm just when its peak beats the threshold, which was picked from peaks.
  claim every peak: Score {
    if is_peak(peak, trial.scores.at(design).at(replicates)) {
      result.has(true) == (peak > @at(design, replicates))
    }
  }

  threshold = @at(design, replicates)
  trial.scores.at(design).at(replicates).map(score => score > threshold)
}

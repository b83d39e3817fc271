// Runs all of a study's trials, and adds up what they found.
import parallel
import ./amount { Amount }
import ./by_design { ByDesign }
import ./by_replicates { ByReplicates }
import ./costs { Experiment }
import ./reads { Score }
import ./study { DesignId, Study }
import ./thresholds { Share, Thresholds, calibrate, whole }
import ./trial { Purpose, Trial, TrialId, run_trial }

// Each part holds a whole set of tallies, so this is about as many as there might be cores.
const parallel_parts = 32

pub data Method {
  calibration_trials: Amount,
  // There are this many trials with the advantages, and as many controls.
  judged_trials: Amount,
  false_alarms: Share,
  // The share of trials that have to detect a favored variant.
  power: Share,
}

// What became of one marker, added up over every line of every trial.
pub data Fate {
  ones_at_start: Int = 0,
  ones_at_end: Int = 0,
  lost: Int = 0,   // lines that ended without variant 1
  fixed: Int = 0,  // lines that ended without variant 0
}

// How many trials flagged each marker, and how many flagged any.
pub data Flags { by_marker: List<Int>, at_all: Int = 0 }

// The totals of one purpose's trials, for one design.
pub data Tally { fates: List<Fate>, flags: ByReplicates<Flags> }

// The results for one population size, number of generations and coverage.
pub data Finding {
  population: Amount,
  generations: Amount,
  coverage: Amount,
  thresholds: ByReplicates<Score>,
  selection: Tally,
  control: Tally,
}

pub fn Finding.experiment(self, replicates: Amount) -> Experiment {
  // The plan's claims price a design through this function.
  claim result.population == @population and result.generations == @generations
  claim result.coverage == @coverage and result.replicates == replicates

  Experiment { population: @population, generations: @generations, coverage: @coverage, replicates }
}

// Returns a finding for each of the study's designs, in their order.
pub fn run_study(study: Study, method: Method) -> List<Finding> {
  // Thresholds are set for this study, at the rate of false alarms that was asked for.
  claim before calibrate(calibrated, trials, false_alarms) {
    identical(calibrated, study)
      and trials == method.calibration_trials
      and false_alarms == method.false_alarms
  }

  // A detection rate is out of as many trials as were run.
  claim before judge_trials(judged, _, _, trials) {
    identical(judged, study) and trials == method.judged_trials
  }

  // A finding has the tallies of the design that it names.
  claim every judge_trials(_, _, purpose, _) returned tallies {
    every finding in result { finding.has_own_tally(study, purpose, tallies) }
  }

  thresholds = calibrate(study, method.calibration_trials, method.false_alarms)
  selection = judge_trials(study, thresholds, :selection, method.judged_trials)
  control = judge_trials(study, thresholds, :control, method.judged_trials)
  study.designs().map(design => Finding {
    population: study.population,
    generations: study.generations[design.stage],
    coverage: study.coverages[design.depth],
    thresholds: ByReplicates.filled_by(study.replicates, replicates => {
      thresholds.at(design, replicates)
    }),
    selection: selection.at(design),
    control: control.at(design),
  })
}

spec fn Finding.has_own_tally(
  self,
  study: Study,
  purpose: Purpose,
  tallies: ByDesign<Tally>,
) -> Bool {
  tally = if purpose == :selection { @selection } else { @control }
  any design: DesignId {
    study.generations.get(design.stage) == @generations
      and study.coverages.get(design.depth) == @coverage
      and tallies.has(design)
      and tally == tallies.at(design)
  }
}

// Tries one experiment afresh, with the stock and advantages of the study that it was chosen from.
// Returns what its trials flag in a run with the next seed.
pub fn recheck(study: Study, experiment: Experiment, method: Method) -> Flags {
  // It sets new thresholds and judges new trials, none of which have the study's seed.
  claim before calibrate(tried, trials, false_alarms) {
    is_retrial(tried, study, experiment)
      and trials == method.calibration_trials
      and false_alarms == method.false_alarms
  }

  claim before judge_trials(tried, _, purpose, trials) {
    is_retrial(tried, study, experiment)
      and purpose == :selection
      and trials == method.judged_trials
  }

  fresh = Study {
    ..study,
    population: experiment.population,
    generations: [experiment.generations],
    replicates: experiment.replicates,
    coverages: [experiment.coverage],
    seed: next_seed(study.seed),
  }

  thresholds = calibrate(fresh, method.calibration_trials, method.false_alarms)
  tallies = judge_trials(fresh, thresholds, :selection, method.judged_trials)
  tallies.at(DesignId { stage: 0, depth: 0 }).flags.at(experiment.replicates)
}

spec fn is_retrial(tried: Study, studied: Study, experiment: Experiment) -> Bool {
  tried.seed != studied.seed
    and identical(tried.stock, studied.stock)
    and identical(tried.favored, studied.favored)
    and tried.population == experiment.population
    and tried.generations == [experiment.generations]
    and tried.replicates == experiment.replicates
    and tried.coverages == [experiment.coverage]
}

fn next_seed(seed: Int) -> Int {
  if seed == Int.max_value() { 0 } else { seed + 1 }
}

fn judge_trials(
  study: Study,
  thresholds: Thresholds,
  purpose: Purpose,
  trials: Amount,
) -> ByDesign<Tally> {
  proved require purpose != :calibration

  markers = study.stock.genome.markers.size
  empty = Tally {
    fates: List.filled(markers, Fate {}),
    flags: ByReplicates.filled_by(study.replicates, _ => Flags {
      by_marker: List.filled(markers, 0),
    }),
  }

  designs = study.designs()
  parallel.fold(
    trials,
    parallel_parts,
    ByDesign.filled_by(study, _ => empty),
    (edit tallies, number) => {
      trial = run_trial(study, TrialId { purpose, number })
      for design in designs { tallies.at(design).add_trial(trial, design, thresholds) }
    },
    (edit tallies, take later) => {
      for design in designs { tallies.at(design).merge(later.at(design)) }
    },
  )
}

fn Tally.add_trial(edit self, trial: Trial, design: DesignId, thresholds: Thresholds) {
  proved require trial.id.purpose != :calibration

  for line in trial.lines {
    for marker, count in line.stages[design.stage].counts {
      @fates[marker].merge(Fate {
        ones_at_start: line.founded.counts[marker].ones,
        ones_at_end: count.ones,
        lost: Int(count.ones == 0),
        fixed: Int(count.zeros == 0),
      })
    }
  }

  for replicates in 1..=@flags.most() {
    @flags.at(replicates).add_trial(thresholds.judge(trial, design, replicates))
  }
}

fn Tally.merge(edit self, other: Tally) {
  for marker, edit fate in @fates { fate.merge(other.fates[marker]) }
  for replicates in 1..=@flags.most() { @flags.at(replicates).merge(other.flags.at(replicates)) }
}

fn Flags.add_trial(edit self, flagged: [Bool]) {
  for marker, is_flagged in flagged { @by_marker[marker] += Int(is_flagged) }
  @at_all += Int(flagged.has(true))
}

fn Flags.merge(edit self, other: Flags) {
  for marker, edit trials in @by_marker { trials += other.by_marker[marker] }
  @at_all += other.at_all
}

fn Fate.merge(edit self, other: Fate) {
  @ones_at_start += other.ones_at_start
  @ones_at_end += other.ones_at_end
  @lost += other.lost
  @fixed += other.fixed
}

// Returns the fewest lines with which this marker was flagged often enough. A lucky result doesn't
// count if a larger number of lines fell short, and it's none if the largest did.
pub fn Tally.replicates_needed(self, marker: Size, method: Method) -> Int? {
  claim @needs(marker, method, result)

  fewest_detections = (method.power.units * method.judged_trials).ceil_div(whole)
  var needed: Int? = none
  for replicates in reverse 1..=@flags.most() {
    if @flags.at(replicates).by_marker[marker] < fewest_detections { break }
    needed = replicates
  }

  needed
}

// Whether `answer` is the right number of replicates for this marker.
pub spec fn Tally.needs(self, marker: Size, method: Method, answer: Int?) -> Bool {
  most = @flags.most()
  if answer is some(needed) {
    1 <= needed <= most
      and (every replicates in needed..=most { @flags.at(replicates).has_power(marker, method) })
      and (needed == 1 or not @flags.at(needed - 1).has_power(marker, method))
  } else {
    most == 0 or not @flags.at(most).has_power(marker, method)
  }
}

pub spec fn Flags.has_power(self, marker: Size, method: Method) -> Bool {
  marker < @by_marker.size
    and @by_marker[marker] * 1_000_000 >= method.power.units * method.judged_trials
}

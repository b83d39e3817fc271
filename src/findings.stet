// Runs all of a study's trials, and adds up what they found.
import parallel
import ./amount { Amount }
import ./costs { Experiment }
import ./reads { Score }
import ./study { Study }
import ./thresholds { Share, Thresholds, calibrate, whole }
import ./trial { Purpose, Trial, TrialId, run_trial }

// Each part holds a whole set of tallies, so this is about as many as there might be cores.
const parallel_parts = 32

pub data Method {
  calibration_trials: Amount,
  // There are this many trials with the advantages, and as many controls.
  judged_trials: Amount,
  false_alarms: Share,
  // The share of trials that have to detect a favored variant.
  power: Share,
}

// What became of one marker, added up over every line of every trial.
pub data Fate {
  ones_at_start: Int = 0,
  ones_at_end: Int = 0,
  lost: Int = 0,   // lines that ended without variant 1
  fixed: Int = 0,  // lines that ended without variant 0
}

// How many trials flagged each marker, and how many flagged any.
pub data Flags { by_marker: List<Int>, at_all: Int = 0 }

// The totals of one purpose's trials at one stage and depth. `flags[n]` is for the first n + 1
// lines.
pub data Tally { fates: List<Fate>, flags: List<Flags> }

// The results for one population size, number of generations and coverage. `thresholds[n]` is for
// n + 1 lines.
pub data Finding {
  population: Amount,
  generations: Amount,
  coverage: Amount,
  thresholds: List<Score>,
  selection: Tally,
  control: Tally,
}

pub fn Finding.experiment(self, replicates: Amount) -> Experiment {
  // The plan's claims price a design through this function.
  claim result.population == @population and result.generations == @generations
  claim result.coverage == @coverage and result.replicates == replicates

  Experiment { population: @population, generations: @generations, coverage: @coverage, replicates }
}

// Returns a finding for each of the study's stages, and within a stage for each depth.
pub fn run_study(study: Study, method: Method) -> List<Finding> {
  // Thresholds are set for this study, at the rate of false alarms that was asked for.
  claim before calibrate(calibrated, trials, false_alarms) {
    identical(calibrated, study)
      and trials == method.calibration_trials
      and false_alarms == method.false_alarms
  }

  // A detection rate is out of as many trials as were run.
  claim before judge_trials(judged, _, _, trials) {
    identical(judged, study) and trials == method.judged_trials
  }

  // A finding has the tallies of the depth whose coverage it names.
  claim every judge_trials(_, _, purpose, _) returned tallies {
    every finding in result { finding.has_own_tally(study, purpose, tallies) }
  }

  thresholds = calibrate(study, method.calibration_trials, method.false_alarms)
  selection = judge_trials(study, thresholds, :selection, method.judged_trials)
  control = judge_trials(study, thresholds, :control, method.judged_trials)
  var findings = List<Finding>()
  for stage, generations in study.generations {
    for depth, coverage in study.coverages {
      findings.push(Finding {
        population: study.population,
        generations,
        coverage,
        thresholds: List.filled_by(study.replicates, at => thresholds.at(stage, depth, at + 1)),
        selection: selection[stage][depth],
        control: control[stage][depth],
      })
    }
  }

  findings
}

spec fn Finding.has_own_tally(
  self,
  study: Study,
  purpose: Purpose,
  tallies: [List<Tally>],
) -> Bool {
  tally = if purpose == :selection { @selection } else { @control }
  any stage, generations in study.generations {
    any depth, coverage in study.coverages {
      @generations == generations
        and @coverage == coverage
        and stage < tallies.size
        and depth < tallies[stage].size
        and tally == tallies[stage][depth]
    }
  }
}

// Tries one experiment afresh, with the stock and advantages of the study that it was chosen from.
// Returns what its trials flag in a run with the next seed.
pub fn recheck(study: Study, experiment: Experiment, method: Method) -> Flags {
  // It sets new thresholds and judges new trials, none of which have the study's seed.
  claim before calibrate(tried, trials, false_alarms) {
    is_retrial(tried, study, experiment)
      and trials == method.calibration_trials
      and false_alarms == method.false_alarms
  }

  claim before judge_trials(tried, _, purpose, trials) {
    is_retrial(tried, study, experiment)
      and purpose == :selection
      and trials == method.judged_trials
  }

  fresh = Study {
    ..study,
    population: experiment.population,
    generations: [experiment.generations],
    replicates: experiment.replicates,
    coverages: [experiment.coverage],
    seed: next_seed(study.seed),
  }

  thresholds = calibrate(fresh, method.calibration_trials, method.false_alarms)
  tallies = judge_trials(fresh, thresholds, :selection, method.judged_trials)
  tallies[0][0].flags[experiment.replicates - 1]
}

spec fn is_retrial(tried: Study, studied: Study, experiment: Experiment) -> Bool {
  tried.seed != studied.seed
    and identical(tried.stock, studied.stock)
    and identical(tried.favored, studied.favored)
    and tried.population == experiment.population
    and tried.generations == [experiment.generations]
    and tried.replicates == experiment.replicates
    and tried.coverages == [experiment.coverage]
}

fn next_seed(seed: Int) -> Int {
  if seed == Int.max_value() { 0 } else { seed + 1 }
}

// Returns a tally for each stage and depth.
fn judge_trials(
  study: Study,
  thresholds: Thresholds,
  purpose: Purpose,
  trials: Amount,
) -> List<List<Tally>> {
  proved require purpose != :calibration

  markers = study.stock.genome.markers.size
  empty = Tally {
    fates: List.filled(markers, Fate {}),
    flags: List.filled(study.replicates, Flags { by_marker: List.filled(markers, 0) }),
  }

  parallel.fold(
    trials,
    parallel_parts,
    List.filled(study.generations.size, List.filled(study.coverages.size, empty)),
    (edit tallies, number) => {
      trial = run_trial(study, TrialId { purpose, number })
      for stage, edit by_depth in tallies {
        for depth, edit tally in by_depth { tally.add_trial(trial, stage, depth, thresholds) }
      }
    },
    (edit tallies, take later) => {
      for stage, edit by_depth in tallies {
        for depth, edit tally in by_depth { tally.merge(later[stage][depth]) }
      }
    },
  )
}

fn Tally.add_trial(edit self, trial: Trial, stage: Size, depth: Size, thresholds: Thresholds) {
  proved require trial.id.purpose != :calibration

  for line, census in trial.stages[stage].lines {
    for marker, count in census.counts {
      @fates[marker].merge(Fate {
        ones_at_start: trial.founded[line].counts[marker].ones,
        ones_at_end: count.ones,
        lost: Int(count.ones == 0),
        fixed: Int(count.zeros == 0),
      })
    }
  }

  for at, edit flags in @flags {
    flagged = thresholds.judge(trial, stage, depth, at + 1)
    for marker, is_flagged in flagged { flags.by_marker[marker] += Int(is_flagged) }
    flags.at_all += Int(flagged.has(true))
  }
}

fn Tally.merge(edit self, other: Tally) {
  for marker, edit fate in @fates { fate.merge(other.fates[marker]) }
  for at, edit flags in @flags {
    for marker, edit trials in flags.by_marker { trials += other.flags[at].by_marker[marker] }
    flags.at_all += other.flags[at].at_all
  }
}

fn Fate.merge(edit self, other: Fate) {
  @ones_at_start += other.ones_at_start
  @ones_at_end += other.ones_at_end
  @lost += other.lost
  @fixed += other.fixed
}

// Returns the fewest lines with which this marker was flagged often enough. A lucky result doesn't
// count if a larger number of lines fell short, and it's none if the largest did.
pub fn Tally.replicates_needed(self, marker: Size, method: Method) -> Int? {
  claim @needs(marker, method, result)

  fewest_detections = (method.power.units * method.judged_trials).ceil_div(whole)
  last_short = @flags.find_last_where(flags => flags.by_marker[marker] < fewest_detections) else -1
  if last_short + 1 < @flags.size { last_short + 2 } else { none }
}

// Whether `answer` is the right number of replicates for this marker.
pub spec fn Tally.needs(self, marker: Size, method: Method, answer: Int?) -> Bool {
  if answer is some(lines) {
    1 <= lines <= @flags.size
      and (every at in lines - 1..@flags.size { @flags[at].has_power(marker, method) })
      and (lines == 1 or not @flags[lines - 2].has_power(marker, method))
  } else {
    @flags.size == 0 or not @flags[@flags.size - 1].has_power(marker, method)
  }
}

pub spec fn Flags.has_power(self, marker: Size, method: Method) -> Bool {
  marker < @by_marker.size
    and @by_marker[marker] * 1_000_000 >= method.power.units * method.judged_trials
}

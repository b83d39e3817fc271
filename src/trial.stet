// A trial is one simulated run of the whole experiment, with all of its replicate lines.
import random
import ./amount { Amount }
import ./by_replicates { ByReplicates }
import ./line { Census, breed_line, keeps_losses }
import ./reads { Evidence, Score, sequence }
import ./scoresheet { Scoresheet }
import ./selection { targets_among }
import ./study { Study }

pub type Purpose =
  | calibration  // has no advantage, and sets the thresholds
  | control      // has no advantage, and is judged, to measure false alarms
  | selection    // has the advantages, and is judged

pub data TrialId { purpose: Purpose, number: Int where 0 <= it < 1_000_000_000 }

fn TrialId.stream(self) -> Int { 3 * @number + Int(@purpose) }

// No two trials draw from the same stream of random numbers, whatever their purposes.
pub proof fn trials_are_separate(a: TrialId, b: TrialId) {
  claim (a.stream() == b.stream()) == (a == b)
}

// How a trial stands if it ends at one stage.
pub data Outcome {
  // Each line's true counts.
  lines: List<Census> = [],
  // `scores[depth]` has each marker's score from the first so many lines. In a trial with the
  // advantages, a target's is 0 unless its reads rose in those lines.
  scores: List<ByReplicates<List<Score>>> = [],
}

pub type Trial {
  pub readonly id: TrialId,
  // Each line's true counts at generation 0.
  pub readonly founded: List<Census>,
  pub readonly stages: List<Outcome>,
}

spec fn Trial.has_sound_counts(self, size: Int) -> Bool {
  (every start in @founded { adds_up(start, size) })
    and (every outcome in @stages {
      (every end in outcome.lines { adds_up(end, size) }) and follows(@founded, outcome.lines)
    })
    and every later in 0..@stages.size {
      every earlier in 0..later { follows(@stages[earlier].lines, @stages[later].lines) }
    }
}

spec fn adds_up(census: Census, size: Int) -> Bool {
  every count in census.counts {
    count.zeros >= 0 and count.ones >= 0 and count.zeros + count.ones == 2 * size
  }
}

// Whether each line still lacks every variant that it lacked earlier.
spec fn follows(earlier: [Census], later: [Census]) -> Bool {
  earlier.size == later.size and every line, census in earlier { keeps_losses(census, later[line]) }
}

pub fn run_trial(study: Study, id: TrialId) -> Trial {
  claim result.id == id
  claim result.founded.size == study.replicates and result.stages.size == study.generations.size

  // The counts that a trial hands on total twice the population, and no lost variant returns.
  claim result.has_sound_counts(study.population)
  claim every start in result.founded { start.counts.size == study.stock.genome.markers.size }

  // Calibration and control trials are neutral.
  claim before breed_line(_, favored, _, _, _) {
    if id.purpose == :selection {
      identical(favored, study.favored[..])
    } else {
      favored.is_empty()
    }
  }

  // A marker has to rise just if it has an advantage in this trial.
  claim before Scoresheet.new(_, must_rise) {
    every marker: Size {
      must_rise.has(marker)
        == (id.purpose == :selection
          and study.favored.any(variant => variant.marker == marker and variant.advantage > 0.0))
    }
  }

  // Every line is bred and sequenced as the study says.
  claim before breed_line(stock, _, size, _, _) {
    identical(stock, study.stock) and size == study.population
  }

  claim before sequence(_, coverage, _) { study.coverages.has(coverage) }

  // Each depth's scores are from reads that were drawn at its own coverage.
  claim every depth, coverage in study.coverages { result.was_sequenced_at(depth, coverage) }

  // Comparing generations or coverages breeds no extra lines.
  claim breed_line.calls.size == study.replicates

  // The first random stream that's opened is this trial's own, and it seeds all of the lines.
  claim before random.stream(seed, index) {
    random.stream called or (seed == study.seed and index == id.stream())
  }

  favored = if id.purpose == :selection { study.favored[..] } else { study.favored[..0] }
  generations = List.filled_by(study.generations.size + 1, at => if at == 0 {
    0
  } else {
    Int(study.generations[at - 1])
  })

  var trial = Trial { id, founded: [], stages: study.generations.map(_ => Outcome {}) }
  var line_seeds = random.stream(study.seed, id.stream())
  seeds = List.filled_by(study.replicates, _ => line_seeds.next())
  for seed in seeds {
    // The lines so far have sound counts, and `breed_line` vouches for each new one.
    invariant trial.has_sound_counts(study.population)

    var breeding = random.stream(seed, -1)
    var censuses = breed_line(study.stock, favored, study.population, generations, edit breeding)
    trial.founded.push(censuses.remove(0))
    spec before = trial.stages
    spec ends = censuses
    for stage, census in take censuses {
      invariant every at in 0..trial.stages.size {
        trial.stages[at].lines
          == if at < stage { before[at].lines + [ends[at]] } else { before[at].lines }
      }

      trial.stages[stage].lines.push(census)
    }
  }

  targets = targets_among(favored)
  for depth, coverage in study.coverages {
    // Each earlier coverage has its scores in its own place, so this one's go at `depth`.
    invariant every done in 0..depth { trial.was_sequenced_at(done, study.coverages[done]) }
    invariant every outcome in trial.stages { outcome.scores.size == depth }

    trial.add_depth(trial.score_lines(study, seeds, coverage, targets))
  }

  trial
}

fn Trial.add_depth(edit self, take by_stage: List<ByReplicates<List<Score>>>) {
  require by_stage.size == @stages.size
  claim @id == old @id and @founded == old @founded and @stages.size == (old @stages).size
  claim every stage, outcome in @stages {
    outcome.lines == (old @stages)[stage].lines
      and outcome.scores == (old @stages)[stage].scores + [(old by_stage)[stage]]
  }

  for stage, scores in take by_stage { @stages[stage].scores.push(scores) }
}

// Whether the scores at this depth are the ones that came of sequencing with this coverage.
spec fn Trial.was_sequenced_at(self, depth: Int, coverage: Amount) -> Bool {
  any Trial.score_lines(_, _, _, drawn, _) returned by_stage {
    drawn == coverage and by_stage.size == @stages.size and every stage, outcome in @stages {
      0 <= depth < outcome.scores.size and outcome.scores[depth] == by_stage[stage]
    }
  }
}

// Sequences every line with one coverage. It returns each stage's scores.
fn Trial.score_lines(
  self,
  study: Study,
  seeds: [u64],
  coverage: Amount,
  targets: [Size],
) -> List<ByReplicates<List<Score>>> {
  claim result.size == @stages.size

  // Every read is drawn at this coverage, and scored as one of that many.
  claim before sequence(_, drawn, _) { drawn == coverage }
  claim before Evidence.add(_, _, _, scored) { scored == coverage }

  var sheets = @stages.map(_ => Scoresheet(study.stock.genome.markers.size, targets))
  for line, seed in seeds {
    before = read_pool(@founded[line], coverage, seed, 0)
    for stage, edit sheet in sheets {
      after = read_pool(@stages[stage].lines[line], coverage, seed, study.generations[stage])
      sheet.add_line(before, after, coverage)
    }
  }

  var by_stage = List<ByReplicates<List<Score>>>()
  for sheet in take sheets { by_stage.push(sheet.into_scores()) }
  by_stage
}

// Breeding and each generation's reads have their own streams, which start again for each coverage,
// so that an outcome doesn't depend on which other stages or depths were asked for.
fn read_pool(census: Census, coverage: Amount, line_seed: u64, generation: Int) -> List<Int> {
  var sequencing = random.stream(line_seed, generation)
  sequence(census, coverage, edit sequencing)
}

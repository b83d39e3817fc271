import ./findings { Method, run_study }
import ./samples { fits_chance, scores_at, small_study, stock_of }
import ./study { DesignId }

fn first_trial(study: Study, purpose: Purpose) -> Trial {
  run_trial(study, TrialId { purpose, number: 0 })
}

test "only a selection trial is changed by the advantages" {
  purpose = each(Purpose.all)
  neutral = first_trial(Study { ..small_study(), favored: [] }, purpose)
  expect (first_trial(small_study(), purpose) == neutral) == (purpose != :selection)
}

test "no line is shared between trials, seeds or replicates" {
  var histories = Set<List<Int>>()
  for seed in 1..=2 {
    study = Study { ..small_study(), favored: [], population: 500, seed }
    for purpose in Purpose.all {
      for number in 0..3 {
        trial = run_trial(study, TrialId { purpose, number })
        for line in trial.lines {
          histories.add((line.founded.counts + line.stages[1].counts).map(count => count.ones))
        }
      }
    }
  }

  expect histories.size == 2 * 3 * 3 * 4
}

// A recheck has the next seed, which mustn't just renumber the same trials.
test "no line comes again in any trial of the next seed" {
  seeds = each([1, 2], [-1, 0], [Int.max_value(), 0], [Int.min_value(), Int.min_value() + 1])

  // Each founder has a marker of its own, so lines that were founded apart have different counts.
  founders = List.filled_by(8, at => "{"0".repeat(at)}1{"0".repeat(7 - at)}")
  study = Study {
    ..small_study(),
    stock: stock_of(List.filled(8, ("2", 0.0)), founders.map(text => text[..])),
    favored: [],
    population: 500,
    generations: [1],
    replicates: 2,
    coverages: [1],
  }

  var foundings = Set<List<Int>>()
  for seed in seeds {
    for purpose in Purpose.all {
      for number in 0..50 {
        trial = run_trial(Study { ..study, seed }, TrialId { purpose, number })
        for line in trial.lines { foundings.add(line.founded.counts.map(count => count.ones)) }
      }
    }
  }

  expect foundings.size == 2 * 3 * 50 * 2
}

test "asking for fewer stages or replicates doesn't change the rest" {
  full = first_trial(small_study(), :selection)
  part = first_trial(Study { ..small_study(), generations: [8], replicates: 2 }, :selection)
  expect scores_at(part, 0).values == scores_at(full, 1).values[..2]
}

test "each depth has the lines and the scores that it has alone" {
  (depth, coverage) = each((0, Amount(1)), (1, 7), (2, 30))
  all = first_trial(Study { ..small_study(), coverages: [1, 7, 30] }, :selection)
  alone = first_trial(Study { ..small_study(), coverages: [coverage] }, :selection)
  expect all.lines == alone.lines
  for stage in 0..2 {
    expect all.scores.at(DesignId { stage, depth }) == scores_at(alone, stage)
  }
}

test "with deep reads, a score compares generation 0 with its own stage in the lines so far" {
  trial = first_trial(Study { ..small_study(), replicates: 2, coverages: [60_000] }, :selection)
  for stage in 0..2 {
    var exact = Evidence {}
    for replicates in 1..=2 {
      line = trial.lines[replicates - 1]
      exact.add(
        1000 * line.founded.counts[0].ones,
        1000 * line.stages[stage].counts[0].ones,
        60_000,
      )
      scores = scores_at(trial, stage).at(replicates)
      expect (F64(scores[0].units) / F64(exact.score().units) - 1.0).abs() < 0.15
      expect scores[3] == 0
    }
  }
}

// With one line and one read, the score is 1 if the reads at the start and the end differ, or
// else 0.
fn reads_differ(trial: Trial, stage: Size) -> Bool { scores_at(trial, stage).at(1)[0] > 0 }

// Neutral trials of one line of two flies, with one read of one marker at generations 0, 1 and 2.
fn one_read_trials() -> List<Trial> {
  study = Study {
    stock: stock_of([("2", 0.0)], ["0", "1"]),
    favored: [],
    population: 2,
    generations: [1, 2],
    replicates: 1,
    coverages: [1],
    seed: 1,
  }

  List.filled_by(8000, number => run_trial(study, TrialId { purpose: :control, number }))
}

// How many of such a line's four haplotypes had variant 1 in each generation.
fn copies(trial: Trial) -> [Int; 3] {
  ends = trial.lines[0].stages.map(census => census.counts[0].ones)
  [trial.lines[0].founded.counts[0].ones, ends[0], ends[1]]
}

test "each generation's reads are drawn independently of the others" {
  // Where a line started and stayed at a half, its three reads are three tosses of a coin.
  even = one_read_trials().filter(trial => copies(trial) == [2, 2, 2])
  expect even.size > 400
  outcomes = even.map(trial => (reads_differ(trial, 0), reads_differ(trial, 1)))
  for outcome in [(false, false), (false, true), (true, false), (true, true)] {
    expect fits_chance(outcomes.count(seen => seen == outcome), even.size, 0.25)
  }
}

test "the reads are drawn independently of the founders that a line was given" {
  // Where a line lost its only copy, the reads differ just if the first one was of that copy.
  lost = one_read_trials().filter(trial => copies(trial)[0] == 1 and copies(trial)[2] == 0)
  expect lost.size > 600
  expect fits_chance(lost.count(trial => reads_differ(trial, 1)), lost.size, 0.25)
}

// Sequences a trial's lines again, and returns each one's reads at the start and at this stage.
fn reads_of(
  study: Study,
  trial: Trial,
  stage: Size,
  coverage: Amount,
) -> List<(List<Int>, List<Int>)> {
  var seeds = random.stream(study.seed, trial.id.stream())
  trial.lines.map(line => {
    seed = seeds.next()
    (
      read_pool(line.founded, coverage, seed, 0),
      read_pool(line.stages[stage], coverage, seed, study.generations[stage]),
    )
  })
}

table Strength | advantage: F64 {
  neutral      | 0.0
  slight       | 0.000001
  strong       | 3.0
}

test "a high score flags a target just if its reads rose, and any other marker either way" (
  seed: Int,
  strengths: [Strength; 3],
) {
  // The founders pit the markers against each other. Few flies and reads and a low threshold give
  // many high scores of each sign, where the lines disagree or the reads belie the true counts.
  study = Study {
    stock: stock_of(List.filled(4, ("2", 0.0)), ["1010", "0101", "0110"]),
    favored: [3, 2, 1].map(marker => Favored {
      marker,
      advantage: strengths[marker - 1].advantage,
      dominance: 0.5,
    }),
    population: 6,
    generations: [1, 4],
    replicates: 3,
    coverages: [4, 150],
    seed,
  }

  method = Method { calibration_trials: 9, judged_trials: 12, false_alarms: 0.9, power: 0.5 }
  for purpose in [Purpose.selection, :control] {
    trials = List.filled_by(12, number => run_trial(study, TrialId { purpose, number }))
    for index, finding in run_study(study, method) {
      reads = trials.map(trial => reads_of(study, trial, index / 2, finding.coverage))
      tally = if purpose == :selection { finding.selection } else { finding.control }
      for replicates in 1..=study.replicates {
        for marker, flagged in tally.flags.at(replicates).by_marker {
          must_rise = purpose == :selection and marker > 0 and strengths[marker - 1] != :neutral
          expect flagged == reads.count(lines => {
            pairs = lines[..replicates].map(((start, end)) => (start[marker], end[marker]))
            var evidence = Evidence {}
            for (start, end) in pairs { evidence.add(start, end, finding.coverage) }
            rose = pairs.sum(pair => pair.1) > pairs.sum(pair => pair.0)
            evidence.score() > finding.thresholds.at(replicates) and (rose or not must_rise)
          })
        }
      }
    }
  }
}

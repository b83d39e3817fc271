import ./samples { small_design }

fn first_trial(design: Design, purpose: Purpose) -> Trial {
  run_trial(design, TrialId { purpose, number: 0 })
}

test "only a selection trial is changed by the advantages" {
  purpose = each(Purpose.all)
  neutral = first_trial(Design { ..small_design(), favored: [] }, purpose)
  expect (first_trial(small_design(), purpose) == neutral) == (purpose != :selection)
}

test "no line is shared between trials, seeds or replicates" {
  var histories = Set<List<Int>>()
  for seed in 1..=2 {
    design = Design { ..small_design(), favored: [], population: 500, seed }
    for purpose in Purpose.all {
      for number in 0..3 {
        trial = run_trial(design, TrialId { purpose, number })
        for at, start in trial.founded {
          histories.add((start.counts + trial.stages[1].lines[at].counts).map(count => count.ones))
        }
      }
    }
  }

  expect histories.size == 2 * 3 * 3 * 4
}

test "asking for fewer stages or replicates doesn't change the rest" {
  full = first_trial(small_design(), :selection)
  part = first_trial(Design { ..small_design(), generations: [8], replicates: 2 }, :selection)
  expect part.stages[0].scores == full.stages[1].scores[..2]
}

test "with deep reads, a score compares generation 0 with its own stage in the lines so far" {
  trial = first_trial(Design { ..small_design(), replicates: 2, coverage: 60_000 }, :selection)
  for outcome in trial.stages {
    var exact = Evidence {}
    for at, end in outcome.lines {
      exact.add(1000 * trial.founded[at].counts[0].ones, 1000 * end.counts[0].ones, 60_000)
      expect (F64(outcome.scores[at][0].units) / F64(exact.score().units) - 1.0).abs() < 0.15
      expect outcome.scores[at][3] == 0
    }
  }
}

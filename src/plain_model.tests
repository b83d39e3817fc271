// A slow and obvious version of a whole trial, which shares no code with the real one. The two
// draw different random numbers, so they're compared by their averages over many trials.
import random { Rng }
import ./samples { scores_at, stock_of }
import ./selection { Favored }
import ./study { Study }
import ./trial { TrialId, run_trial }

const founders: List<Text> = ["1101", "0110", "0000", "0011"]
const flies = 11
const generations = 6
const coverage = 20
const trials = 1500

// The markers are at 0, 10 and 70 cM on one chromosome, and the last is on another.
fn switch_chance(marker: Int, is_female: Bool) -> F64 {
  match marker {
    1 => if is_female { 0.090635 } else { 0.0 }
    2 => if is_female { 0.349403 } else { 0.0 }
    else => 0.5
  }
}

data Fly { haplotypes: [List<Int>; 2], is_female: Bool }

fn Fly.copies(self, marker: Int) -> Int { @haplotypes[0][marker] + @haplotypes[1][marker] }

fn gamete(parents: [Fly], is_female: Bool, edit rng: Rng) -> List<Int> {
  weights = parents.map(fly => if fly.is_female == is_female {
    [1.0, 1.2, 1.8][fly.copies(0)]
  } else {
    0.0
  })

  parent = parents[rng.weighted(weights) else panic("there are flies of both sexes")]
  var side = 0, variants = List<Int>()
  for marker in 0..4 {
    if rng.chance(switch_chance(marker, is_female)) { side = 1 - side }
    variants.push(parent.haplotypes[side][marker])
  }

  variants
}

fn founder(edit rng: Rng) -> List<Int> {
  founders[rng.below(4)].bytes.map(digit => Int(digit - '0'))
}

fn reads(line: [Fly], marker: Int, edit rng: Rng) -> F64 {
  var ones = 0
  for _ in 0..coverage {
    ones += line[rng.below(flies)].haplotypes[rng.below(2)][marker]
  }

  F64(ones)
}

// Returns, for each marker, the score of two lines, their copies of variant 1, and how many lost
// it.
fn plain_trial(edit rng: Rng) -> List<[F64; 3]> {
  var histories = List<(List<Fly>, List<Fly>)>()
  for _ in 0..2 {
    start = List.filled_by(flies, at => Fly {
      haplotypes: [founder(edit rng), founder(edit rng)],
      is_female: at < 6,
    })

    var line = start
    for _ in 0..generations {
      line = List.filled_by(flies, at => Fly {
        haplotypes: [gamete(line, true, edit rng), gamete(line, false, edit rng)],
        is_female: at < 6,
      })
    }

    histories.push((start, line))
  }

  List.filled_by(4, marker => {
    var excess = 0.0, variance = 0.0
    for (start, end) in histories {
      (a, c, n) = (reads(end, marker, edit rng), reads(start, marker, edit rng), F64(coverage))
      excess += a - (a + c) / 2.0
      variance += n * n * (a + c) * (2.0 * n - a - c) / (4.0 * n * n * (2.0 * n - 1.0))
    }

    ones = histories.map(history => history.1.sum(fly => fly.copies(marker)))
    is_unrisen_target = marker == 0 and excess <= 0.0
    [
      if variance == 0.0 or is_unrisen_target { 0.0 } else { excess * excess / variance },
      F64(ones.sum()),
      F64(ones.count(n => n == 0)),
    ]
  })
}

fn real_trial(study: Study, number: Int) -> List<[F64; 3]> {
  trial = run_trial(study, TrialId { purpose: :selection, number })
  List.filled_by(4, marker => {
    ones = trial.lines.map(line => line.stages[0].counts[marker].ones)
    [
      F64(scores_at(trial, 0).at(2)[marker].units) / 100.0,
      F64(ones.sum()),
      F64(ones.count(n => n == 0)),
    ]
  })
}

test "scores, frequencies and losses average the same as a plain model's" {
  set_time_limit(120s)
  study = Study {
    stock: stock_of(
      [("2", 0.0), ("2", 10.0), ("2", 70.0), ("3", 0.0)],
      founders.map(text => text[..]),
    ),
    favored: [Favored { marker: 0, advantage: 0.8, dominance: 0.25 }],
    population: flies,
    generations: [generations],
    replicates: 2,
    coverages: [coverage],
    seed: 1,
  }

  var rng = random.new(2)
  pairs = List.filled_by(trials, number => (real_trial(study, number), plain_trial(edit rng)))
  for marker in 0..4 {
    for measure in 0..3 {
      var total = 0.0, squares = 0.0
      for (real, plain) in pairs {
        difference = real[marker][measure] - plain[marker][measure]
        total += difference
        squares += difference * difference
      }

      expect total.abs() < 4.0 * squares.sqrt()  // This is four standard errors.
    }
  }
}

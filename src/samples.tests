// Helpers that several modules' tests share.
import random { Rng }
import ./by_replicates { ByReplicates }
import ./costs { Cost, Prices }
import ./findings { Fate, Finding, Flags, Method, Tally }
import ./genome { Genome, Marker }
import ./haplotype { Haplotype, Variant }
import ./plan { Goal }
import ./population { Stock }
import ./results { Advice, Results }
import ./selection { Favored }
import ./study { DesignId, Study }
import ./trial { Scores, Trial }

// Makes a genome from each marker's chromosome and centimorgans. The markers are m0, m1 and so on.
pub fn genome_of(places: [(Str, F64)]) -> Genome {
  Genome(List.filled_by(places.size, at => Marker {
    name: "m{at}",
    chromosome: places[at].0,
    position: at + 1,
    centimorgans: places[at].1,
  }))
}

// Whether `hits` out of `tries` is within four standard errors of this chance.
pub fn fits_chance(hits: Int, tries: Int, chance: F64) -> Bool {
  (F64(hits) / F64(tries) - chance).abs() <= 4.0 * (chance * (1.0 - chance) / F64(tries)).sqrt()
}

// Returns the fewest hits that are at all likely, and the chance of each number from there up. Each
// is worked out from the one before, and they're scaled to add up to 1.
pub fn binomial_chances(tries: Int, chance: F64) -> (Int, List<F64>) {
  mean = F64(tries) * chance
  reach = 8.0 * mean.sqrt() + 10.0
  (fewest, most) =
    ((mean - reach).to_int_clamped(0, tries), (mean + reach).to_int_clamped(0, tries))
  var weights: List<F64> = [1.0]
  for hits in fewest..most {
    weights.push(
      weights[hits - fewest] * F64(tries - hits) / F64(hits + 1) * chance / (1.0 - chance)
    )
  }

  total = weights.sum()
  (fewest, weights.map(weight => weight / total))
}

// How many random numbers have been drawn from a generator since it was made with this seed.
pub fn numbers_used(take rng: Rng, seed: Int) -> Int {
  first_unused = rng.next()
  var replayed = random.new(seed), numbers = 0
  while replayed.next() != first_unused { numbers += 1 }
  numbers
}

// Makes a stock from each founder's variants, such as "0110".
pub fn stock_of(places: [(Str, F64)], founders: [Str]) -> Stock {
  Stock {
    genome: genome_of(places),
    founders: founders.map(founder => Haplotype.of(founder.bytes.map(b => Variant(b - '0')))),
    has_male_crossovers: false,
  }
}

// A small experiment in which m0 is favored, m1 is close beside it with the same founders, m2 is on
// another chromosome, and no founder has variant 1 at m3.
pub fn small_study() -> Study {
  Study {
    stock: stock_of(
      [("2", 0.0), ("2", 0.5), ("3", 0.0), ("3", 30.0)],
      ["1100", "1110", "0000", "0010", "0000", "0010", "0000", "0010"],
    ),
    favored: [Favored { marker: 0, advantage: 0.5, dominance: 0.5 }],
    population: 30,
    generations: [3, 8],
    replicates: 4,
    coverages: [30],
    seed: 1,
  }
}

// A trial's scores at one stage, with its study's first coverage.
pub fn scores_at(trial: Trial, stage: Size) -> Scores {
  trial.scores.at(DesignId { stage, depth: 0 })
}

// A quick experiment whose 70 markers fill more than one word. Only m66 is favored.
pub fn wide_study() -> Study {
  founders: List<Text> = ["01".repeat(35), "10".repeat(35), "0".repeat(70)]
  Study {
    stock: stock_of(List.filled_by(70, at => ("2", 5.0 * F64(at))), founders.map(text => text[..])),
    favored: [Favored { marker: 66, advantage: 2.0, dominance: 0.5 }],
    population: 12,
    generations: [4],
    replicates: 2,
    coverages: [15],
    seed: 1,
  }
}

// Made-up totals for `small_study`, from 10 trials of 2 lines of 5 flies.
pub fn made_up_results() -> Results {
  study = small_study()
  selection = Tally {
    fates: [fate(50, 180, 1, 12), fate(52, 170, 2, 9), fate(100, 98, 3, 4), fate(0, 0, 20, 0)],
    flags: ByReplicates { values: [flags([5, 4, 0, 0], 6), flags([9, 7, 2, 0], 10)] },
  }

  control = Tally {
    fates: [fate(48, 46, 8, 0), fate(48, 44, 7, 1), fate(102, 104, 2, 3), fate(0, 0, 20, 0)],
    flags: ByReplicates { values: [flags([0, 0, 0, 0], 0), flags([0, 1, 1, 0], 1)] },
  }

  Results {
    stock: study.stock,
    favored: study.favored,
    coverages: [30],
    seed: 7,
    method: Method { calibration_trials: 19, judged_trials: 10, false_alarms: 0.1, power: 0.875 },
    findings: [
      Finding {
        population: 5,
        generations: 8,
        coverage: 30,
        thresholds: ByReplicates { values: [12.50, 14.25] },
        selection,
        control,
      },
    ],
  }
}

// Made-up totals for two designs, from 10 trials of 2 lines. The favored markers are m3 and then
// m1, so that neither is the first marker, and each has a linked one.
pub fn made_up_comparison() -> Results {
  small = Finding {
    population: 5,
    generations: 8,
    coverage: 100,
    thresholds: ByReplicates { values: [12.50, 14.25] },
    selection: Tally {
      fates: fates([
        (90, 130, 1, 2),
        (50, 150, 2, 6),
        (98, 110, 3, 4),
        (104, 140, 0, 5),
        (96, 92, 4, 3),
      ]),
      flags: ByReplicates { values: [flags([1, 3, 0, 2, 0], 4), flags([4, 6, 2, 5, 1], 8)] },
    },
    control: Tally {
      fates: fates([
        (94, 90, 3, 1),
        (52, 48, 8, 0),
        (100, 96, 2, 2),
        (102, 98, 5, 1),
        (98, 100, 4, 2),
      ]),
      flags: ByReplicates { values: [flags([0, 1, 0, 0, 1], 2), flags([1, 0, 0, 0, 0], 1)] },
    },
  }

  large = Finding {
    population: 10,
    generations: 20,
    coverage: 100,
    thresholds: ByReplicates { values: [9.75, 10.05] },
    selection: Tally {
      fates: fates([
        (196, 280, 0, 3),
        (104, 340, 1, 9),
        (204, 360, 0, 8),
        (192, 380, 0, 14),
        (200, 208, 2, 1),
      ]),
      flags: ByReplicates { values: [flags([2, 5, 3, 7, 1], 9), flags([3, 8, 9, 10, 0], 10)] },
    },
    control: Tally {
      fates: fates([
        (200, 204, 1, 0),
        (96, 92, 6, 0),
        (208, 200, 2, 1),
        (196, 188, 3, 2),
        (204, 196, 0, 1),
      ]),
      flags: ByReplicates { values: [flags([0, 0, 0, 0, 0], 0), flags([0, 0, 2, 1, 1], 3)] },
    },
  }

  Results {
    stock: stock_of(
      [("2", 0.0), ("2", 1.5), ("3", 0.0), ("3", 4.0), ("4", 0.0)],
      ["11110", "10111", "00001", "00000"],
    ),
    favored: [
      Favored { marker: 3, advantage: 0.2, dominance: 1.0 },
      Favored { marker: 1, advantage: 0.4, dominance: 0.5 },
    ],
    coverages: [100],
    seed: -3,
    method: Method { calibration_trials: 9, judged_trials: 10, false_alarms: 0.2, power: 0.6 },
    findings: [small, large],
  }
}

// `made_up_comparison` with prices, at which a line of each design costs 26.002 and 106.002.
pub fn made_up_advice(budget: Cost) -> Results {
  results = made_up_comparison()
  goal = Goal { targets: [3, 1], prices: Prices { fly: 0.5, pool: 3, read: 0.00001 }, budget }
  choice = goal.choose(results.findings, results.method)
  Results { ..results, advice: Advice { goal, choice, rechecked: flags([0, 2, 0, 8, 0], 8) } }
}

fn flags(by_marker: [Int], at_all: Int) -> Flags { Flags { by_marker, at_all } }

fn fates(totals: [(Int, Int, Int, Int)]) -> List<Fate> {
  totals.map(((start, end, lost, fixed)) => fate(start, end, lost, fixed))
}

fn fate(ones_at_start: Int, ones_at_end: Int, lost: Int, fixed: Int) -> Fate {
  Fate { ones_at_start, ones_at_end, lost, fixed }
}

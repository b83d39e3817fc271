// The command line. The comments on `Options` and its fields are printed as the help.
import cli
import ./amount { Amount }
import ./costs { Cost, Price, Prices }
import ./findings { Method }
import ./option_values { Favor, NumberList, NumberLists, is_merged }
import ./plan { Goal }
import ./selection { Favored }
import ./study { Study }
import ./thresholds { Share }

const usual_coverage = NumberList { values: [80] }

// Simulates a breeding experiment, and reports how many replicate lines it needs to tell a favored
// variant from chance. Each design is a size, a number of generations and a coverage.
// Repeats of --population, --generations or --coverage add up, as if they were one list.
// Deep coverage takes no longer than 100 reads do, and its reads keep their true chances.
//
// A variant whose advantage is above 0 is only detected if its score is above the threshold and its
// reads rose. Thresholds, controls and all other markers count a change in either direction.
// The ten markers listed as carried along are the most often flagged. Ties go to the smaller cM.
//
// A chromosome named X or chrX, in any letter case, is bred as an autosome. A marker on it brings a
// warning in the report, or on standard error with --csv.
//
// Any price asks for a plan: the cheapest design, at its replicates needed, that's within the
// budget and detects every variant whose advantage is above 0. If there's none, the nearest is
// shown: what the budget buys that best detects the least detected of them. Ties go to the cheaper,
// and then to fewer generations, replicates, flies and reads. The choice is rechecked with the next
// seed, which never changes it. The CSV has no recheck, and ends with coverage, cost and plan.
//
// A price is from 0 to a million, with up to six decimal places, and is 0 if it's left out. An
// experiment costs replicates x (flies x generations x fly + 2 x (pool + coverage x read)), rounded
// up to two places, and none may cost over a trillion. A budget is from 0 to a trillion, with up to
// two places. It needs a price, and has to buy at least one line.
//
// With --min-replicates, the plan and the nearest have at least that many lines, and a design that
// needs fewer is priced at that many. It needs a price too. It can't be above --replicates, and a
// budget has to buy that many lines of some design.
//
// An example of a plan:
// drift founders.csv crossovers.csv --favor adh=0.1 --population 100,300 --generations 20,40 \
// --coverage 20,80,320 --fly-cost 0.01 --pool-cost 20 --read-cost 1.5 --budget 5000
//
// Arguments:
pub data Options {
  founders: cli.File,        // CSV of marker,chromosome,position and a 0 or 1 for each founder
  crossovers: cli.File,      // CSV of chromosome,start,cm_per_mb
  favor: List<Favor>,        // give variant 1 at a marker an advantage, as S or S:DOMINANCE
  population: NumberLists,   // flies in each line, or several sizes to compare
  generations: NumberLists,  // generations to breed, or several numbers to compare
  replicates: Amount = 10,   // try every number of lines up to this
  // reads at each marker, or several depths (80 by default)
  coverage: NumberLists = [usual_coverage],
  trials: Amount = 200,          // trials to judge with the advantages, and again without
  neutral_trials: Amount = 400,  // separate neutral trials that set the thresholds
  false_alarms: Share = 0.05,    // the share of neutral experiments that may flag any marker
  power: Share = 0.8,            // the share of experiments that should detect a favored variant
  fly_cost: Price?,              // the price of one fly for one generation
  pool_cost: Price?,             // the price of preparing one pool
  read_cost: Price?,             // the price of one read per marker in one pool
  budget: Cost?,                 // the most that a plan may cost (no limit by default)
  min_replicates: Amount?,       // the fewest lines that a plan may have (1 by default)
  male_crossovers: Bool,         // let males recombine too, as fruit flies don't
  seed: Int = 1,                 // the same seed gives the same report
  csv: Bool,                     // print every marker's results as CSV, in place of the report
}
  where not favor.is_empty(), "--favor is needed",
    population.all(list => list.values.all(size => size >= 2)),
    "--population has to be at least 2, for both sexes",
    budget is none or prices_from(fly_cost, pool_cost, read_cost) is not none,
    "--budget needs --fly-cost, --pool-cost or --read-cost",
    min_replicates is none or prices_from(fly_cost, pool_cost, read_cost) is not none,
    "--min-replicates needs --fly-cost, --pool-cost or --read-cost",
    (min_replicates else 1) <= replicates,
    "--min-replicates is above --replicates, the most lines that are tried"

pub Options is cli.Cli {
  founders as "FOUNDERS",
  crossovers as "CROSSOVERS",
  favor as "--favor MARKER=S",
  population as "--population N,...",
  generations as "--generations N,...",
  coverage as "--coverage N,...",
  false_alarms as "--false-alarms SHARE",
  power as "--power SHARE",
  fly_cost as "--fly-cost PRICE",
  pool_cost as "--pool-cost PRICE",
  read_cost as "--read-cost PRICE",
  budget as "--budget COST"
}

pub fn Options.prices(self) -> Prices? { prices_from(@fly_cost, @pool_cost, @read_cost) }

// Returns none if no price was given, and then no plan is wanted.
fn prices_from(fly: Price?, pool: Price?, read: Price?) -> Prices? {
  if fly is none and pool is none and read is none { return none }
  Prices { fly: fly else 0, pool: pool else 0, read: read else 0 }
}

// The rest says what the options ask for, apart from the code that carries it out. The claims on
// main's `run` are in these terms.

pub spec fn Options.asks_for(self, study: Study) -> Bool {
  @population.any(list => list.values.has(study.population))
    and is_merged(study.generations, @generations)
    and study.replicates == @replicates
    and is_merged(study.coverages, @coverage)
    and study.seed == @seed
    and study.stock.has_male_crossovers == @male_crossovers
}

pub spec fn Options.judges_by(self, method: Method) -> Bool {
  method.calibration_trials == @neutral_trials
    and method.judged_trials == @trials
    and method.false_alarms == @false_alarms
    and method.power == @power
}

pub spec fn Options.has_price(self) -> Bool {
  @fly_cost is not none or @pool_cost is not none or @read_cost is not none
}

pub spec fn Options.sets_goal(self, goal: Goal, favored: [Favored]) -> Bool {
  goal.prices.fly == (@fly_cost else 0)
    and goal.prices.pool == (@pool_cost else 0)
    and goal.prices.read == (@read_cost else 0)
    and goal.budget == @budget
    and goal.min_replicates == (@min_replicates else 1)
    and every marker: Size {
      goal.targets.has(marker)
        == favored.any(variant => variant.marker == marker and variant.advantage > 0.0)
    }
}

// The command: it reads the options and the files, runs the study and prints the report.
import cli
import io
import system
import ./advantages { parse_favored }
import ./amount { Amount }
import ./costs { Cost, Experiment, Price, Prices }
import ./export { write_csv }
import ./findings { Finding, Method, recheck, run_study }
import ./inputs { InputError, make_stock, parse_founders, parse_rates }
import ./plan { Goal }
import ./population { Stock }
import ./report { Advice, Report }
import ./selection { Favored, targets_among }
import ./study { Study }
import ./thresholds { Share, fewest_trials }

const usual_coverage = Choices { values: [80] }

// Simulates a breeding experiment, and reports how many replicate lines it needs to tell a favored
// variant from chance. Each design is a size, a number of generations and a coverage.
// Repeats of --population, --generations or --coverage add up, as if they were one list.
// Deep coverage takes no longer than 100 reads do, and its reads keep their true chances.
//
// A variant whose advantage is above 0 is only detected if its score is above the threshold and its
// reads rose. Thresholds, controls and all other markers count a change in either direction.
// The ten markers listed as carried along are the most often flagged. Ties go to the smaller cM.
//
// A chromosome named X or chrX, in any letter case, is bred as an autosome. A marker on it brings a
// warning in the report, or on standard error with --csv.
//
// Any price asks for a plan: the cheapest design, at its replicates needed, that's within the
// budget and detects every variant whose advantage is above 0. If there's none, the nearest is
// shown: what the budget buys that best detects the least detected of them. Ties go to the cheaper,
// and then to fewer generations, replicates, flies and reads. The choice is rechecked with the next
// seed, which never changes it. The CSV has no recheck, and ends with coverage, cost and plan.
//
// A price is from 0 to a million, with up to six decimal places, and is 0 if it's left out. An
// experiment costs replicates x (flies x generations x fly + 2 x (pool + coverage x read)), rounded
// up to two places, and none may cost over a trillion. A budget is from 0 to a trillion, with up to
// two places. It needs a price, and has to buy at least one line.
//
// With --min-replicates, the plan and the nearest have at least that many lines, and a design that
// needs fewer is priced at that many. It needs a price too. It can't be above --replicates, and a
// budget has to buy that many lines of some design.
//
// An example of a plan:
// drift founders.csv crossovers.csv --favor adh=0.1 --population 100,300 --generations 20,40 \
// --coverage 20,80,320 --fly-cost 0.01 --pool-cost 20 --read-cost 1.5 --budget 5000
//
// Arguments:
data Options {
  founders: cli.File,  // CSV of marker,chromosome,position and a 0 or 1 for each founder
  crossovers: cli.File,  // CSV of chromosome,start,cm_per_mb
  favor: List<Favor>,  // give variant 1 at a marker an advantage, as S or S:DOMINANCE
  population: Lists,  // flies in each line, or several sizes to compare
  generations: Lists,  // generations to breed, or several numbers to compare
  replicates: Amount = 10,  // try every number of lines up to this
  coverage: Lists = [usual_coverage],  // reads at each marker, or several depths (80 by default)
  trials: Amount = 200,  // trials to judge with the advantages, and again without
  neutral_trials: Amount = 400,  // separate neutral trials that set the thresholds
  false_alarms: Share = 0.05,  // the share of neutral experiments that may flag any marker
  power: Share = 0.8,  // the share of experiments that should detect a favored variant
  fly_cost: Price?,  // the price of one fly for one generation
  pool_cost: Price?,  // the price of preparing one pool
  read_cost: Price?,  // the price of one read per marker in one pool
  budget: Cost?,  // the most that a plan may cost (no limit by default)
  min_replicates: Amount?,  // the fewest lines that a plan may have (1 by default)
  male_crossovers: Bool,  // let males recombine too, as fruit flies don't
  seed: Int = 1,  // the same seed gives the same report
  csv: Bool,  // print every marker's results as CSV, in place of the report
}
  where not favor.is_empty(), "--favor is needed",
    population.all(list => list.values.all(size => size >= 2)),
    "--population has to be at least 2, for both sexes",
    budget is none or (fly_cost else pool_cost else read_cost) is not none,
    "--budget needs --fly-cost, --pool-cost or --read-cost",
    min_replicates is none or (fly_cost else pool_cost else read_cost) is not none,
    "--min-replicates needs --fly-cost, --pool-cost or --read-cost",
    (min_replicates else 1) <= replicates,
    "--min-replicates is above --replicates, the most lines that are tried"

Options is cli.Cli {
  founders as "FOUNDERS",
  crossovers as "CROSSOVERS",
  favor as "--favor MARKER=S",
  population as "--population N,...",
  generations as "--generations N,...",
  coverage as "--coverage N,...",
  false_alarms as "--false-alarms SHARE",
  power as "--power SHARE",
  fly_cost as "--fly-cost PRICE",
  pool_cost as "--pool-cost PRICE",
  read_cost as "--read-cost PRICE",
  budget as "--budget COST"
}

// One use of `--favor`. It's cut at its last =, since a marker's name may have one too.
type Favor { marker: Text, numbers: Text }

Favor is Shown {
  fn text(self) -> Text { "{@marker}={@numbers}" }
}

Favor is FromText {
  misfit = "takes MARKER=S"

  fn read(text: Str) -> Favor? {
    (marker, numbers) = text.cut_last('=')
    Favor { marker, numbers: try numbers }
  }
}

// Numbers with commas between them.
type Choices { values: List<Amount> }

Choices is Shown {
  fn text(self) -> Text { @values.map(value => "{value}").join(",") }
}

Choices is FromText {
  misfit = "must be whole numbers from 1 to 1000000000, with commas between them"

  fn read(text: Str) -> Choices? {
    var values = List<Amount>()
    for part in text.split(',') {
      // This is more likely to be the end of 1,000 than a number of its own.
      if part.starts_with("0") { return none }
      values.push(try Amount.of(try part.to_int()))
    }

    Choices { values }
  }
}

// Every use of an option that takes a list.
type Lists = List<Choices> where it.size > 0

// Returns the numbers of all the lists, in rising order and without repeats.
fn merged(lists: [Choices]) -> List<Amount> {
  claim is_merged(result, lists)

  var values = lists.flat_map(list => list.values)
  values.sort()
  values.dedup()
  values
}

fn smallest(lists: [Choices]) -> Amount { merged(lists).min() else panic("a list has a number") }
fn largest(lists: [Choices]) -> Amount { merged(lists).max() else panic("a list has a number") }

fn read_file(path: Path) -> Text {
  io.read_text(path) catch e { fail InputError { message: "{e.unquoted()}" } }
}

// Runs `parse`, and puts the name of what it was reading in front of any mistake.
fn naming<T>(source: Str, parse: fn() -> T fails InputError) -> T {
  parse() catch e { fail InputError { message: "{source}: {e.message}" } }
}

fn load_stock(options: Options) -> Stock {
  claim if succeeds { result.has_male_crossovers == options.male_crossovers }

  founders = read_file(options.founders.path())
  crossovers = read_file(options.crossovers.path())
  sites = naming(options.founders.text(), () => parse_founders(founders))
  naming(options.crossovers.text(), () => {
    make_stock(sites, parse_rates(crossovers), options.male_crossovers)
  })
}

fn choose_method(options: Options) -> Method {
  fewest = fewest_trials(options.false_alarms)
  if options.neutral_trials < fewest {
    fail InputError {
      message: "--neutral-trials has to be at least {fewest} for so few false alarms",
    }
  }

  Method {
    calibration_trials: options.neutral_trials,
    judged_trials: options.trials,
    false_alarms: options.false_alarms,
    power: options.power,
  }
}

// Returns none if no price was given.
fn Options.prices(self) -> Prices? {
  if @fly_cost is none and @pool_cost is none and @read_cost is none { return none }
  Prices { fly: @fly_cost else 0, pool: @pool_cost else 0, read: @read_cost else 0 }
}

// Returns none if no plan was asked for.
fn choose_goal(options: Options, favored: [Favored]) -> Goal? {
  prices = try options.prices()
  targets = targets_among(favored)
  if targets.is_empty() {
    fail InputError { message: "a plan needs a --favor whose advantage is above 0" }
  }

  // No price is negative, so more of anything never costs less.
  dearest = Experiment {
    population: largest(options.population),
    generations: largest(options.generations),
    coverage: largest(options.coverage),
    replicates: options.replicates,
  }

  if prices.cost_of(dearest) is none {
    fail InputError { message: "{dearest.description()} would cost over a trillion" }
  }

  goal = Goal {
    targets,
    prices,
    budget: options.budget,
    min_replicates: options.min_replicates else 1,
  }

  cheapest = Experiment {
    population: smallest(options.population),
    generations: smallest(options.generations),
    coverage: smallest(options.coverage),
    replicates: goal.min_replicates,
  }

  lowest = prices.cost_of(cheapest) else panic("it costs no more than the dearest")
  if not goal.affords(lowest) {
    wanted = if goal.min_replicates == 1 {
      "line of any design"
    } else {
      "design with --min-replicates {goal.min_replicates}"
    }

    fail InputError { message: "--budget buys no {wanted}: the cheapest costs {lowest}" }
  }

  goal
}

fn Options.study(self, stock: Stock, favored: [Favored], population: Amount) -> Study {
  Study {
    stock,
    favored,
    population,
    generations: merged(@generations),
    replicates: @replicates,
    coverages: merged(@coverage),
    seed: @seed,
  }
}

fn run(options: Options) -> Report {
  // Every study is run as the options say,
  claim before run_study(study, method) { options.asks_for(study) and options.judges_by(method) }

  // and the report goes by the same rates and numbers of trials.
  claim if succeeds { options.judges_by(result.method) }

  // A choice is made just when there are prices, and it's sound for the results in the report.
  claim if succeeds { (result.advice is not none) == options.has_price() }
  claim if succeeds and result.advice is some(advice) {
    options.sets_goal(advice.goal, result.favored)
      and advice.goal.is_within_budget(advice.choice.offer, result.findings)
      and advice.goal.is_cheapest_that_works(advice.choice, result.findings, result.method)
  }

  // Nobody is told to run fewer lines than their minimum.
  claim if succeeds and result.advice is some(advice) and options.min_replicates is some(minimum) {
    advice.choice.offer.experiment.replicates >= minimum
  }

  // The recheck is of that choice, and it's told the seed that the studies had.
  claim before recheck(study, experiment, method) {
    study.seed == options.seed
      and options.judges_by(method)
      and last Goal.choose returned choice
      and experiment == choice.offer.experiment
  }

  // No time is spent on a recheck that won't be shown.
  claim if options.csv { recheck never called }

  method = choose_method(options)
  stock = load_stock(options)
  pairs = options.favor.map(favor => (favor.marker, favor.numbers))
  favored = naming("--favor", () => parse_favored(pairs, stock))
  goal = choose_goal(options, favored)
  var findings = List<Finding>()
  for population in merged(options.population) {
    findings.append(run_study(options.study(stock, favored, population), method))
  }

  advice = goal.map(wanted => {
    choice = wanted.choose(findings, method)
    experiment = choice.offer.experiment
    study = options.study(stock, favored, experiment.population)
    rechecked = if options.csv { none } else { recheck(study, experiment, method) }
    Advice { goal: wanted, choice, rechecked }
  })

  Report {
    stock,
    favored,
    coverages: merged(options.coverage),
    seed: options.seed,
    method,
    findings,
    advice,
  }
}

spec fn Options.asks_for(self, study: Study) -> Bool {
  @population.any(list => list.values.has(study.population))
    and is_merged(study.generations, @generations)
    and study.replicates == @replicates
    and is_merged(study.coverages, @coverage)
    and study.seed == @seed
    and study.stock.has_male_crossovers == @male_crossovers
}

spec fn is_merged(values: [Amount], lists: [Choices]) -> Bool {
  (every value: Amount {
    values.has(value) == lists.any(list => list.values.has(value))
  }) and every at in 1..values.size { values[at - 1] < values[at] }
}

spec fn Options.judges_by(self, method: Method) -> Bool {
  method.calibration_trials == @neutral_trials
    and method.judged_trials == @trials
    and method.false_alarms == @false_alarms
    and method.power == @power
}

spec fn Options.has_price(self) -> Bool {
  @fly_cost is not none or @pool_cost is not none or @read_cost is not none
}

spec fn Options.sets_goal(self, goal: Goal, favored: [Favored]) -> Bool {
  goal.prices.fly == (@fly_cost else 0)
    and goal.prices.pool == (@pool_cost else 0)
    and goal.prices.read == (@read_cost else 0)
    and goal.budget == @budget
    and goal.min_replicates == (@min_replicates else 1)
    and every marker: Size {
      goal.targets.has(marker)
        == favored.any(variant => variant.marker == marker and variant.advantage > 0.0)
    }
}

fn main() -> u8 {
  options = cli.read<Options>("drift") catch e { return cli.report(e) }
  report = run(options) catch e {
    return io.report(2, "drift: {system.unquoted_line(e.message)}")
  }

  if options.csv and report.warning() is some(warning) { io.print_error(warning) }

  io.with_stdout(add => if options.csv {
    write_csv(report, add)
  } else {
    add(report.text())
  }) catch e {
    return io.report(3, "drift: the output is incomplete: {e}")
  }

  0
}

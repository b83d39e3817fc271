// The command: it reads the options and the files, runs the study and prints the report.
import cli
import io
import system
import ./advantages { parse_favored }
import ./amount { Amount }
import ./costs { Experiment }
import ./export { write_csv }
import ./findings { Finding, Method, recheck, run_study }
import ./inputs { InputError, make_stock, parse_founders, parse_rates }
import ./option_values { NumberList, merged }
import ./options { Options }
import ./plan { Goal }
import ./population { Stock }
import ./report { Advice, Report }
import ./selection { Favored, targets_among }
import ./study { Study }
import ./thresholds { fewest_trials }

fn smallest(lists: [NumberList]) -> Amount { merged(lists).min() else panic("a list has a number") }
fn largest(lists: [NumberList]) -> Amount { merged(lists).max() else panic("a list has a number") }

fn read_file(path: Path) -> Text {
  io.read_text(path) catch e { fail InputError { message: "{e.unquoted()}" } }
}

// Runs `parse`, and puts the name of what it was reading in front of any mistake.
fn naming<T>(source: Str, parse: fn() -> T fails InputError) -> T {
  parse() catch e { fail InputError { message: "{source}: {e.message}" } }
}

fn load_stock(options: Options) -> Stock {
  claim if succeeds { result.has_male_crossovers == options.male_crossovers }

  founders = read_file(options.founders.path())
  crossovers = read_file(options.crossovers.path())
  sites = naming(options.founders.text(), () => parse_founders(founders))
  naming(options.crossovers.text(), () => {
    make_stock(sites, parse_rates(crossovers), options.male_crossovers)
  })
}

fn choose_method(options: Options) -> Method {
  fewest = fewest_trials(options.false_alarms)
  if options.neutral_trials < fewest {
    fail InputError {
      message: "--neutral-trials has to be at least {fewest} for so few false alarms",
    }
  }

  Method {
    calibration_trials: options.neutral_trials,
    judged_trials: options.trials,
    false_alarms: options.false_alarms,
    power: options.power,
  }
}

// Returns none if no plan was asked for.
fn choose_goal(options: Options, favored: [Favored]) -> Goal? {
  prices = try options.prices()
  targets = targets_among(favored)
  if targets.is_empty() {
    fail InputError { message: "a plan needs a --favor whose advantage is above 0" }
  }

  // No price is negative, so more of anything never costs less.
  dearest = Experiment {
    population: largest(options.population),
    generations: largest(options.generations),
    coverage: largest(options.coverage),
    replicates: options.replicates,
  }

  if prices.cost_of(dearest) is none {
    fail InputError { message: "{dearest.description()} would cost over a trillion" }
  }

  goal = Goal {
    targets,
    prices,
    budget: options.budget,
    min_replicates: options.min_replicates else 1,
  }

  cheapest = Experiment {
    population: smallest(options.population),
    generations: smallest(options.generations),
    coverage: smallest(options.coverage),
    replicates: goal.min_replicates,
  }

  lowest = prices.cost_of(cheapest) else panic("it costs no more than the dearest")
  if not goal.affords(lowest) {
    wanted = if goal.min_replicates == 1 {
      "line of any design"
    } else {
      "design with --min-replicates {goal.min_replicates}"
    }

    fail InputError { message: "--budget buys no {wanted}: the cheapest costs {lowest}" }
  }

  goal
}

fn study_of(options: Options, stock: Stock, favored: [Favored], population: Amount) -> Study {
  Study {
    stock,
    favored,
    population,
    generations: merged(options.generations),
    replicates: options.replicates,
    coverages: merged(options.coverage),
    seed: options.seed,
  }
}

fn run(options: Options) -> Report {
  // Every study is run as the options say,
  claim before run_study(study, method) { options.asks_for(study) and options.judges_by(method) }

  // and the report goes by the same rates and numbers of trials.
  claim if succeeds { options.judges_by(result.method) }

  // A choice is made just when there are prices, and it's sound for the results in the report.
  claim if succeeds { (result.advice is not none) == options.has_price() }
  claim if succeeds and result.advice is some(advice) {
    options.sets_goal(advice.goal, result.favored)
      and advice.goal.is_within_budget(advice.choice.offer, result.findings)
      and advice.goal.is_cheapest_that_works(advice.choice, result.findings, result.method)
  }

  // Nobody is told to run fewer lines than their minimum.
  claim if succeeds and result.advice is some(advice) and options.min_replicates is some(minimum) {
    advice.choice.offer.experiment.replicates >= minimum
  }

  // The recheck is of that choice, and it's told the seed that the studies had.
  claim before recheck(study, experiment, method) {
    study.seed == options.seed
      and options.judges_by(method)
      and last Goal.choose returned choice
      and experiment == choice.offer.experiment
  }

  // No time is spent on a recheck that won't be shown.
  claim if options.csv { recheck never called }

  method = choose_method(options)
  stock = load_stock(options)
  pairs = options.favor.map(favor => (favor.marker, favor.numbers))
  favored = naming("--favor", () => parse_favored(pairs, stock))
  goal = choose_goal(options, favored)
  var findings = List<Finding>()
  for population in merged(options.population) {
    findings.append(run_study(study_of(options, stock, favored, population), method))
  }

  advice = goal.map(wanted => {
    choice = wanted.choose(findings, method)
    experiment = choice.offer.experiment
    study = study_of(options, stock, favored, experiment.population)
    rechecked = if options.csv { none } else { recheck(study, experiment, method) }
    Advice { goal: wanted, choice, rechecked }
  })

  Report {
    stock,
    favored,
    coverages: merged(options.coverage),
    seed: options.seed,
    method,
    findings,
    advice,
  }
}

fn main() -> u8 {
  options = cli.read<Options>("drift") catch e { return cli.report(e) }
  report = run(options) catch e {
    return io.report(2, "drift: {system.unquoted_line(e.message)}")
  }

  if options.csv and report.warning() is some(warning) { io.print_error(warning) }

  io.with_stdout(add => if options.csv {
    write_csv(report, add)
  } else {
    add(report.text())
  }) catch e {
    return io.report(3, "drift: the output is incomplete: {e}")
  }

  0
}

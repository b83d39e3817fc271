// Turns the options into a request that can be answered, or refuses them before any breeding.
import ./amount { Amount }
import ./costs { Experiment }
import ./findings { Method }
import ./inputs { InputError }
import ./loading { load_favored, load_stock }
import ./option_values { merged }
import ./options { Options }
import ./plan { Goal }
import ./population { Stock }
import ./selection { Favored, targets_among }
import ./study { Study }
import ./thresholds { fewest_trials }

// Every combination of these is a design. Each list is in rising order, without repeats.
pub data Designs { populations: List<Amount>, generations: List<Amount>, coverages: List<Amount> }

pub data Request {
  stock: Stock,
  favored: List<Favored>,
  designs: Designs,
  replicates: Amount,
  seed: Int,
  method: Method,
  // This is none if no prices were given.
  goal: Goal?,
}

// If there are several mistakes, the order of these steps decides which one is reported.
pub fn make_request(options: Options) -> Request {
  designs = Designs {
    populations: merged(options.population),
    generations: merged(options.generations),
    coverages: merged(options.coverage),
  }

  method = choose_method(options)
  stock = load_stock(options)
  favored = load_favored(options, stock)
  goal = choose_goal(options, favored, designs)
  Request {
    stock,
    favored,
    designs,
    replicates: options.replicates,
    seed: options.seed,
    method,
    goal,
  }
}

pub fn Request.study(self, population: Amount) -> Study {
  Study {
    stock: @stock,
    favored: @favored,
    population,
    generations: @designs.generations,
    replicates: @replicates,
    coverages: @designs.coverages,
    seed: @seed,
  }
}

fn choose_method(options: Options) -> Method {
  fewest = fewest_trials(options.false_alarms)
  if options.neutral_trials < fewest {
    fail InputError {
      message: "--neutral-trials has to be at least {fewest} for so few false alarms",
    }
  }

  Method {
    calibration_trials: options.neutral_trials,
    judged_trials: options.trials,
    false_alarms: options.false_alarms,
    power: options.power,
  }
}

// Returns none if no plan was asked for.
fn choose_goal(options: Options, favored: [Favored], designs: Designs) -> Goal? {
  prices = try options.prices()
  targets = targets_among(favored)
  if targets.is_empty() {
    fail InputError { message: "a plan needs a --favor whose advantage is above 0" }
  }

  goal = Goal {
    targets,
    prices,
    budget: options.budget,
    min_replicates: options.min_replicates else 1,
  }

  // No price is negative, so more of anything never costs less.
  check_costs(
    goal,
    cheapest: designs.smallest(goal.min_replicates),
    dearest: designs.largest(options.replicates),
  )
  goal
}

// Fails unless every experiment can be priced, and the budget buys at least one.
fn check_costs(goal: Goal, cheapest: Experiment, dearest: Experiment) {
  if goal.prices.cost_of(dearest) is none {
    fail InputError { message: "{dearest.description()} would cost over a trillion" }
  }

  lowest = goal.prices.cost_of(cheapest) else panic("it costs no more than the dearest")
  if not goal.affords(lowest) {
    wanted = if goal.min_replicates == 1 {
      "line of any design"
    } else {
      "design with --min-replicates {goal.min_replicates}"
    }

    fail InputError { message: "--budget buys no {wanted}: the cheapest costs {lowest}" }
  }
}

fn Designs.smallest(self, replicates: Amount) -> Experiment {
  Experiment {
    population: @populations[0],
    generations: @generations[0],
    coverage: @coverages[0],
    replicates,
  }
}

fn Designs.largest(self, replicates: Amount) -> Experiment {
  Experiment {
    population: @populations[@populations.size - 1],
    generations: @generations[@generations.size - 1],
    coverage: @coverages[@coverages.size - 1],
    replicates,
  }
}

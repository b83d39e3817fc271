// The command: it reads the options, runs the studies that they ask for, and prints the results.
import cli
import io
import system
import ./export { write_csv }
import ./findings { Finding, recheck, run_study }
import ./options { Options }
import ./plan { Goal }
import ./report { report_text, warning }
import ./request { make_request }
import ./results { Advice, Results }

fn main() -> u8 {
  options = cli.read<Options>("drift") catch e { return cli.report(e) }
  results = run(options) catch e {
    return io.report(2, "drift: {system.unquoted_line(e.message)}")
  }

  if options.csv and warning(results) is some(line) { io.print_error(line) }

  io.with_stdout(add => if options.csv {
    write_csv(results, add)
  } else {
    add(report_text(results))
  }) catch e {
    return io.report(3, "drift: the output is incomplete: {e}")
  }

  0
}

fn run(options: Options) -> Results {
  // Every study is run as the options say,
  claim before run_study(study, method) { options.asks_for(study) and options.judges_by(method) }

  // and the report goes by the same rates and numbers of trials.
  claim if succeeds { options.judges_by(result.method) }

  // A choice is made just when there are prices, and it's sound for the results in the report.
  claim if succeeds { (result.advice is not none) == options.has_price() }
  claim if succeeds and result.advice is some(advice) {
    options.sets_goal(advice.goal, result.favored)
      and advice.goal.is_within_budget(advice.choice.offer, result.findings)
      and advice.goal.is_cheapest_that_works(advice.choice, result.findings, result.method)
  }

  // Nobody is told to run fewer lines than their minimum.
  claim if succeeds and result.advice is some(advice) and options.min_replicates is some(minimum) {
    advice.choice.offer.experiment.replicates >= minimum
  }

  // The recheck is of that choice, and it's told the seed that the studies had.
  claim before recheck(study, experiment, method) {
    study.seed == options.seed
      and options.judges_by(method)
      and last Goal.choose returned choice
      and experiment == choice.offer.experiment
  }

  // No time is spent on a recheck that won't be shown.
  claim if options.csv { recheck never called }

  request = make_request(options)
  var findings = List<Finding>()
  for population in request.designs.populations {
    findings.append(run_study(request.study(population), request.method))
  }

  advice = request.goal.map(goal => {
    choice = goal.choose(findings, request.method)
    experiment = choice.offer.experiment
    study = request.study(experiment.population)
    rechecked = if options.csv { none } else { recheck(study, experiment, request.method) }
    Advice { goal, choice, rechecked }
  })

  Results {
    stock: request.stock,
    favored: request.favored,
    coverages: request.designs.coverages,
    seed: request.seed,
    method: request.method,
    findings,
    advice,
  }
}

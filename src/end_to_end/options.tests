// Each option has the effect that the help gives it.
import shlex
import server/scenarios { CommandResult, run_command }
import ../findings { Method, run_study }
import ../inputs { make_stock, parse_founders, parse_rates }
import ../printed { Report }
import ../report { report_text }
import ../results { Results }
import ../selection { Favored }
import ../study { Study }
import ./tool {
  case_founders, case_rates, favoring_gene, few_trials, founders, one_design, rates, report_from,
  with_files, with_tool,
}

const whole_help: [u8] = embed "golden/help.txt"

test "the help has the rules, and each option with its default" with scenarios {
  with_tool(() => expect run_command("--help") == CommandResult { stdout: whole_help.utf8_lossy() })
}

test "the help's example makes a plan" with scenarios {
  with_files([("founders.csv", case_founders), ("crossovers.csv", case_rates)], () => {
    help = run_command("--help").stdout.replace("\\\n", "")
    example = help.lines().filter_map(line => line.trim().strip_prefix("drift "))[0]
    result = run_command("{example} --trials 5 --neutral-trials 19 --replicates 3 --power 0.5")
    expect result.stdout.contains("\nPlan: ")
  })
}

test "each option reaches the simulation" with scenarios {
  changed = each(
    "{one_design} --seed 2",
    "{one_design} --male-crossovers",
    "{one_design} --false-alarms 0.2",
    one_design.replace("=0.6", "=0.6:1"),
    one_design.replace("--coverage 30", "--coverage 31"),
    one_design.replace("--neutral-trials 39", "--neutral-trials 20"),
  )
  with_tool(() => {
    expect report_from(changed).details != report_from(one_design).details
  })
}

// The study that `founders rates --population 6 --generations 3` describes, with no other options.
fn tiny_study() -> Study {
  Study {
    stock: make_stock(parse_founders(founders), parse_rates(rates), false),
    favored: [],
    population: 6,
    generations: [3],
    replicates: 10,
    coverages: [80],
    seed: 1,
  }
}

// The report on these studies, made without the command line.
fn report_on(studies: [Study], method: Method) -> Text {
  Study { stock, favored, coverages, seed, .. } = studies[0]
  findings = studies.flat_map(study => run_study(study, method))
  report_text(Results { stock, favored, coverages, seed, method, findings })
}

test "an option that's left out has its default" with scenarios {
  study = Study { ..tiny_study(), favored: [Favored { marker: 3, advantage: 2.0, dominance: 0.5 }] }

  method = Method { calibration_trials: 400, judged_trials: 200, false_alarms: 0.05, power: 0.8 }
  with_tool(() => {
    expect run_command("founders rates --favor other=2 --population 6 --generations 3").stdout
      == report_on([study], method)
  })
}

test "the study is run with exactly the options given, however high or low" with scenarios {
  (replicates, coverage, seed, method) = each(
    (11, 7, -4, Method { calibration_trials: 7, judged_trials: 9, false_alarms: 0.25, power: 0.3 }),
    (
      2,
      150,
      5,
      Method { calibration_trials: 99, judged_trials: 9, false_alarms: 0.01, power: 0.95 },
    ),
    (
      1,
      9,
      0,
      Method { calibration_trials: 450, judged_trials: 201, false_alarms: 0.1, power: 0.5 },
    ),
  )
  var study = Study { ..tiny_study(), generations: [1, 3], replicates, coverages: [coverage], seed }

  study.stock.has_male_crossovers = true
  study.favored = [
    Favored { marker: 3, advantage: 2.0, dominance: 0.25 },
    Favored { marker: 1, advantage: 0.5, dominance: 0.5 },
  ]

  var command = "founders rates --favor other=2:0.25 --favor near=0.5 --male-crossovers"
  command += " --population 6,9 --generations 1,3 --replicates {replicates}"
  command += " --coverage {coverage} --seed {seed}"
  command += " --trials {method.judged_trials} --neutral-trials {method.calibration_trials}"
  command += " --false-alarms {method.false_alarms} --power {method.power}"
  with_tool(() => {
    expect run_command(command).stdout
      == report_on([study, Study { ..study, population: 9 }], method)
  })
}

// Some of these are refused: as numbers, as a size, or for what they'd cost.
const list_parts: List<Text> = ["2", "3", "5,3", "4,2,4", "1", "000", "", "1000000000"]

test "repeats of a list are the same as one list, refusals included" (picks: [u8; 3])
    with scenarios {
  (option, others) = each(
    ("--population", "--generations 2 --coverage 2"),
    ("--generations", "--population 2 --coverage 2"),
    ("--coverage", "--population 2 --generations 2"),
  )
  parts = picks[..each(2, 3)].map(pick => list_parts[Int(pick) % list_parts.size])

  // This budget buys a line of the design that's all 2s, and of no larger one.
  command = "{favoring_gene} {others} --fly-cost 1000 --read-cost 1000 --budget 8000"
  with_tool(() => {
    expect run_command("{command} {parts.map(part => "{option}={part}").join(" ")}")
      == run_command("{command} {option}={parts.join(",")}")
  })
}

// Checks that `--favor` finds the first marker when it has this name.
fn check_favoring(name: Str) {
  renamed = founders.replace("gene", "\"{name.replace("\"", "\"\"")}\"")
  favor = shlex.join(["--favor={name}=0.6:1"])
  with_files([("founders", renamed), ("rates", rates)], () => {
    result = run_command(
      "founders rates {favor} --population 2 --generations 1 --coverage 30 {few_trials}"
    )
    expect result.stderr == ""
    expect Report.of(result.stdout).introduction
      .ends_with("controls\nFavored: {name}, advantage 0.6, dominance 1")
  })
}

test "a marker with = in its name can be favored" with scenarios { check_favoring("ID=adh") }

const punctuation = "=:,;!\"#$%&'()*+-./<>?@[\\]^_`\{|}~"

test "a marker can be favored whatever punctuation is in its name" (marks: [u8; 3]) with scenarios {
  signs = marks.map(mark => Char(punctuation[Int(mark) % punctuation.size]))
  check_favoring("{signs[0]}a{signs[1]}1{signs[2]}")
}

// These tests run the real main on a simulated machine.
import shlex
import server/scenarios { CommandResult, run_command, start_command }
import ./findings { Method }
import ./inputs { make_stock, parse_founders, parse_rates }
import ./printed { Report, Row, csv_rows }
import ./selection { Favored }
import ./study { Study }

const founders = """
  marker,chromosome,position,A,B,C,D
  gene,2,1000000,1,0,0,0
  near,2,1100000,0,1,1,1
  far,2,40000000,1,0,1,0
  other,3,1000000,1,1,0,0
  same,3,2000000,0,0,0,0
  """

const rates = "chromosome,start,cm_per_mb\n2,0,2\n3,0,2\n"
const few_trials = "--replicates 3 --trials 20 --neutral-trials 39"

// This command lacks only its sizes and generations, and the next is whole.
const favoring_gene = "founders rates --favor gene=0.6 {few_trials}"
const one_design = "{favoring_gene} --population 30 --generations 8 --coverage 30"

// Installs the tool on a machine that has these files, each with its name and its text.
fn with_files(files: [(Str, Str)], scene: fn()) {
  scenarios.run(main, autostart: false, files: files.map(file => (file.0, file.1.bytes)), scene)
}

fn with_tool(scene: fn()) {
  with_files([("founders", founders), ("rates", rates)], scene)
}

fn report_from(arguments: Str) -> Report { Report.of(run_command(arguments).stdout) }
fn csv_from(arguments: Str) -> List<Row> { csv_rows(run_command("{arguments} --csv").stdout) }

// Returns the first line of the message with which the command is refused.
fn refusal(arguments: Str) -> Text {
  result = run_command(arguments)
  expect (result.exit_code, result.stdout) == (2, "")
  result.stderr.lines()[0]
}

test "the summary has a row for each design" with scenarios {
  with_tool(() => {
    result = run_command(
      "founders rates --favor gene=0.6 --population 60,4 --generations 10,1,10 --coverage 30 {few_trials}"
    )
    expect (result.exit_code, result.stderr) == (0, "")
    report = Report.of(result.stdout)
    expect "{report.introduction}\n\n{report.summary}" == """
      5 markers on 2 chromosomes, 4 founders, 30 reads per marker, seed 1
      Trials: 39 neutral to set thresholds, 20 with the advantages, 20 neutral controls
      Favored: gene, advantage 0.6, dominance 0.5

      Replicates needed to detect each variant in 80% of trials, with 5% false alarms
        Flies  Generations    gene
            4            1  over 3
            4           10  over 3
           60            1  over 3
           60           10       2
      """
  })
}

type Percent = Int where 1 <= it <= 99

// The percent of trials that flagged this marker, for each number of replicates of one design. That
// has its flies, generations and reads.
fn percents_flagged(csv: [Row], design: (Int, Int, Int), marker: Str) -> List<Int> {
  csv.filter(row => design_of(row) == design and row.text("marker") == marker).map(row => {
    flagged = row.text("flagged").to_float() else panic("it's a share")
    (100.0 * flagged).round().to_int_clamped(0, 100)
  })
}

fn design_of(row: Row) -> (Int, Int, Int) {
  (row.number("population"), row.number("generations"), row.number("coverage"))
}

test "the replicates in the summary are enough, going by the CSV, and no more than that" (
  seed: Int,
  power: Percent,
) with scenarios {
  var command = "founders rates --favor other=0.4 --favor gene=1 --population 12,30 --generations 8"
  command += " --coverage 30 {few_trials} --seed {seed} --power 0.{power.zero_pad(2)}"
  with_tool(() => {
    (summary, csv) = (report_from(command).summary_rows(), csv_from(command))
    expect summary.size == 2
    for row in summary {
      expect row.cells.keys() == ["Flies", "Generations", "other", "gene"]
      for marker in ["other", "gene"] {
        told = if row.text(marker) == "over3" { 4 } else { row.number(marker) }
        percents =
          percents_flagged(csv, (row.number("Flies"), row.number("Generations"), 30), marker)
        expect percents.size == 3
        expect percents[told - 1..].all(percent => percent >= power)
        expect told == 1 or percents[told - 2] < power
      }
    }
  })
}

test "the same seed gives the same report" with scenarios {
  with_tool(() => expect run_command(one_design) == run_command("{one_design} --seed 1"))
}

test "a design's results don't depend on which others were asked for" with scenarios {
  with_tool(() => {
    others = "--population 9,30,31 --generations 2,8,9 --coverage 1,30,31"
    among_others = csv_from("{favoring_gene} {others}")
    alone = csv_from(one_design)
    expect alone.size == 3 * 5
    expect among_others.filter(row => design_of(row) == (30, 8, 30)) == alone
  })
}

const eight_designs = "--population 12,30 --generations 4,8 --coverage 5,30"

test "prices, a budget and a minimum change no design's results" with scenarios {
  priced = each(
    "--fly-cost 0",
    "--read-cost 1 --budget 10",
    "--pool-cost 1 --min-replicates 2",
    "--read-cost 1 --budget 30 --min-replicates 3",
  )
  with_tool(() => {
    (before, after) =
      ("{favoring_gene} {eight_designs}", "{favoring_gene} {eight_designs} {priced}")
    expect report_from(after).details == report_from(before).details
    expect csv_from(after).map(without_prices) == csv_from(before).map(without_prices)
  })
}

// The row's headings and cells, in their order, apart from its cost and plan.
fn without_prices(row: Row) -> List<Text> {
  row.cells.keys()
    .filter(column => column != "cost" and column != "plan")
    .map(column => "{column}: {row.text(column)}")
}

type Budget = Int where 78 <= it <= 1000
type Minimum = Int where 1 <= it <= 3

test "I'm told to run what I can afford, and a plan is the cheapest that works" (
  seed: Int,
  power: Percent,
  budget: Budget,
  minimum: Minimum,
) with scenarios {
  // At these prices, the cheapest line costs 78 and the dearest experiment 960.
  var command =
    "founders rates --favor other=1 --favor far=0 --favor gene=1 {few_trials} {eight_designs}"
  command += " --fly-cost 1 --pool-cost 10 --read-cost 1 --budget {budget}"
  command += " --seed {seed} --power 0.{power.zero_pad(2)} --min-replicates {minimum}"
  with_tool(() => {
    if budget < 78 * minimum {
      expect refusal(command).ends_with("the cheapest costs {78 * minimum}.00")
      return
    }

    csv = csv_from(command)
    var working = List<Int>(), chosen = List<(Text, Text, Int, Bool)>()
    for row in csv.filter(any_row => any_row.text("marker") == "gene") {
      (flies, generations, reads) = design_of(row)
      lines = row.number("replicates")
      cost = lines * (flies * generations + 2 * (10 + reads))
      expect row.text("cost") == "{cost}.00"

      works = ["other", "gene"].all(target => {
        percents_flagged(csv, design_of(row), target)[lines - 1..].all(percent => percent >= power)
      })

      if works and cost <= budget and lines >= minimum { working.push(cost) }
      if row.text("plan").is_empty() { continue }
      expect lines >= minimum
      var wording = "{lines.with_noun("replicate", "replicates")} of {flies} flies, "
      wording += "{generations} generations, {reads} reads, costing {cost}.00"
      chosen.push((row.text("plan"), wording, cost, works))
    }

    [(verdict, wording, cost, works)] = chosen else panic("one experiment is chosen")
    report = report_from(command)
    expect report.introduction.contains("Minimum:") == (minimum > 1)
    expect report.summary_rows().size == 8

    told = report.choice()
    expect cost <= budget
    if working.min() is some(lowest) {
      expect (verdict, cost, works) == ("plan", lowest, true)
      expect told == "Plan: {wording}"
    } else {
      expect verdict == "nearest"
      expect told == "No plan. Nearest: {wording}"
    }
  })
}

test "designs are listed by size, then generations, then coverage" with scenarios {
  with_tool(() => {
    result = run_command("{favoring_gene} --population 9,4 --generations 2,1 --coverage 7,1")
    expect result.stdout.lines().filter(line => line.starts_with("==")).join("\n") == """
      == 4 flies, 1 generation, 1 read ==
      == 4 flies, 1 generation, 7 reads ==
      == 4 flies, 2 generations, 1 read ==
      == 4 flies, 2 generations, 7 reads ==
      == 9 flies, 1 generation, 1 read ==
      == 9 flies, 1 generation, 7 reads ==
      == 9 flies, 2 generations, 1 read ==
      == 9 flies, 2 generations, 7 reads ==
      """
  })
}

// Some of these are refused: as numbers, as a size, or for what they'd cost.
const list_parts: List<Text> = ["2", "3", "5,3", "4,2,4", "1", "000", "", "1000000000"]

test "repeats of a list are the same as one list, refusals included" (picks: [u8; 3])
    with scenarios {
  (option, others) = each(
    ("--population", "--generations 2 --coverage 2"),
    ("--generations", "--population 2 --coverage 2"),
    ("--coverage", "--population 2 --generations 2"),
  )
  parts = picks[..each(2, 3)].map(pick => list_parts[Int(pick) % list_parts.size])

  // This budget buys a line of the design that's all 2s, and of no larger one.
  command = "{favoring_gene} {others} --fly-cost 1000 --read-cost 1000 --budget 8000"
  with_tool(() => {
    expect run_command("{command} {parts.map(part => "{option}={part}").join(" ")}")
      == run_command("{command} {option}={parts.join(",")}")
  })
}

test "each option reaches the simulation" with scenarios {
  changed = each(
    "{one_design} --seed 2",
    "{one_design} --male-crossovers",
    "{one_design} --false-alarms 0.2",
    one_design.replace("=0.6", "=0.6:1"),
    one_design.replace("--coverage 30", "--coverage 31"),
    one_design.replace("--neutral-trials 39", "--neutral-trials 20"),
  )
  with_tool(() => {
    expect report_from(changed).details != report_from(one_design).details
  })
}

// The study that `founders rates --population 6 --generations 3` describes, with no other options.
fn tiny_study() -> Study {
  Study {
    stock: make_stock(parse_founders(founders), parse_rates(rates), false),
    favored: [],
    population: 6,
    generations: [3],
    replicates: 10,
    coverages: [80],
    seed: 1,
  }
}

// The report on these studies, made without the command line.
fn report_on(studies: [Study], method: Method) -> Text {
  Study { stock, favored, coverages, seed, .. } = studies[0]
  findings = studies.flat_map(study => run_study(study, method))
  report_text(Results { stock, favored, coverages, seed, method, findings })
}

test "an option that's left out has its default" with scenarios {
  study = Study { ..tiny_study(), favored: [Favored { marker: 3, advantage: 2.0, dominance: 0.5 }] }

  method = Method { calibration_trials: 400, judged_trials: 200, false_alarms: 0.05, power: 0.8 }
  with_tool(() => {
    expect run_command("founders rates --favor other=2 --population 6 --generations 3").stdout
      == report_on([study], method)
  })
}

test "the study is run with exactly the options given, however high or low" with scenarios {
  (replicates, coverage, seed, method) = each(
    (11, 7, -4, Method { calibration_trials: 7, judged_trials: 9, false_alarms: 0.25, power: 0.3 }),
    (
      2,
      150,
      5,
      Method { calibration_trials: 99, judged_trials: 9, false_alarms: 0.01, power: 0.95 },
    ),
    (
      1,
      9,
      0,
      Method { calibration_trials: 450, judged_trials: 201, false_alarms: 0.1, power: 0.5 },
    ),
  )
  var study = Study { ..tiny_study(), generations: [1, 3], replicates, coverages: [coverage], seed }

  study.stock.has_male_crossovers = true
  study.favored = [
    Favored { marker: 3, advantage: 2.0, dominance: 0.25 },
    Favored { marker: 1, advantage: 0.5, dominance: 0.5 },
  ]

  var command = "founders rates --favor other=2:0.25 --favor near=0.5 --male-crossovers"
  command += " --population 6,9 --generations 1,3 --replicates {replicates}"
  command += " --coverage {coverage} --seed {seed}"
  command += " --trials {method.judged_trials} --neutral-trials {method.calibration_trials}"
  command += " --false-alarms {method.false_alarms} --power {method.power}"
  with_tool(() => {
    expect run_command(command).stdout
      == report_on([study, Study { ..study, population: 9 }], method)
  })
}

test "--csv prints a header, and a row for each marker and number of replicates" with scenarios {
  with_tool(() => {
    lines = run_command("{one_design} --csv").stdout.lines()
    expect lines.size == 1 + 3 * 5
    expect lines[15].ends_with(
      ",same,3,2000000,unlinked,,,0.0000,0.0000,0.0000,0.0000,0.0000,1.0000,1.0000,30,,"
    )
  })
}

// Checks that `--favor` finds the first marker when it has this name.
fn check_favoring(name: Str) {
  renamed = founders.replace("gene", "\"{name.replace("\"", "\"\"")}\"")
  favor = shlex.join(["--favor={name}=0.6:1"])
  with_files([("founders", renamed), ("rates", rates)], () => {
    result = run_command(
      "founders rates {favor} --population 2 --generations 1 --coverage 30 {few_trials}"
    )
    expect result.stderr == ""
    expect Report.of(result.stdout).introduction
      .ends_with("controls\nFavored: {name}, advantage 0.6, dominance 1")
  })
}

test "a marker with = in its name can be favored" with scenarios { check_favoring("ID=adh") }

const punctuation = "=:,;!\"#$%&'()*+-./<>?@[\\]^_`\{|}~"

test "a marker can be favored whatever punctuation is in its name" (marks: [u8; 3]) with scenarios {
  signs = marks.map(mark => Char(punctuation[Int(mark) % punctuation.size]))
  check_favoring("{signs[0]}a{signs[1]}1{signs[2]}")
}

test "a mistake in the options is refused" with scenarios {
  files = "founders rates --favor gene=0.1"
  sized = "{files} --population 9 --generations 2"
  with_tool(() => {
    expect refusal("founders rates --population 9 --generations 2")
      == "drift: --favor is needed (see --help)"
    expect refusal("{files} --generations 2") == "drift: --population is needed (see --help)"
    expect refusal("{files} --population 9") == "drift: --generations is needed (see --help)"
    expect refusal("{files} --population 1,9 --generations 2")
      == "drift: --population has to be at least 2, for both sexes (see --help)"
    for sizes in ["1,000", "0", "9,", "1000000001"] {
      expect refusal("{files} --population {sizes} --generations 2")
        == "drift: --population must be whole numbers from 1 to 1000000000, with commas between them (see --help)"
      expect refusal("{sized} --coverage {sizes}")
        == "drift: --coverage must be whole numbers from 1 to 1000000000, with commas between them (see --help)"
    }

    expect refusal("{sized} --replicates 0")
      == "drift: --replicates must be 1 to 1000000000 (see --help)"
    expect refusal("{sized} --power 80")
      == "drift: --power: has to be above 0 and below 1 (see --help)"
    expect refusal("{sized} --neutral-trials 18")
      == "drift: --neutral-trials has to be at least 19 for so few false alarms"
    expect refusal("{sized} --false-alarms 0.002")
      == "drift: --neutral-trials has to be at least 499 for so few false alarms"
    expect refusal("{sized} --favor near") == "drift: --favor takes MARKER=S (see --help)"
    expect refusal("{sized} --favor x=1") == "drift: --favor: x: there's no such marker"
  })
}

test "the help's example makes a plan" with scenarios {
  with_files([("founders.csv", case_founders), ("crossovers.csv", case_rates)], () => {
    help = run_command("--help").stdout.replace("\\\n", "")
    example = help.lines().filter_map(line => line.trim().strip_prefix("drift "))[0]
    result = run_command("{example} --trials 5 --neutral-trials 19 --replicates 3 --power 0.5")
    expect result.stdout.contains("\nPlan: ")
  })
}

test "a bad price is refused" with scenarios {
  option = each("--fly-cost", "--pool-cost", "--read-cost")
  with_tool(() => {
    for price in ["-1", "1000000.000001"] {
      expect refusal("{one_design} {option} {price}")
        == "drift: {option}: has to be from 0 to a million (see --help)"
    }

    for price in ["0.0000001", "1,000", "free", "nan"] {
      expect refusal("{one_design} {option} {price}")
        == "drift: {option} has to be a number with at most 6 decimal places (see --help)"
    }
  })
}

test "a bad budget is refused" with scenarios {
  with_tool(() => {
    for budget in ["-0.01", "1000000000000.01"] {
      expect refusal("{one_design} --fly-cost 1 --budget {budget}")
        == "drift: --budget: has to be from 0 to a trillion (see --help)"
    }

    expect refusal("{one_design} --fly-cost 1 --budget 500.001")
      == "drift: --budget has to be a number with at most 2 decimal places (see --help)"
    expect refusal("{one_design} --budget 500")
      == "drift: --budget needs --fly-cost, --pool-cost or --read-cost (see --help)"
  })
}

test "any one price asks for a plan, even if it and the budget are 0" with scenarios {
  option = each("--fly-cost", "--pool-cost", "--read-cost")
  with_tool(() => {
    expect report_from("{one_design} --power 0.5 {option} 0 --budget 0").choice()
      == "Plan: 2 replicates of 30 flies, 8 generations, 30 reads, costing 0.00"
  })
}

// Breeding these would never finish, so a refusal shows that it wasn't begun.
const endless = "founders rates --population 1000,2000 --generations 999999999,1000000000"

test "a plan that can't be made is refused before any breeding" with scenarios {
  with_tool(() => {
    expect refusal("{endless} --favor gene=0 --pool-cost 0")
      == "drift: a plan needs a --favor whose advantage is above 0"
    expect refusal("{endless} --favor gene=1 --coverage 9,5 --fly-cost 0.05 --read-cost 0.000001")
      == "drift: 10 replicates of 2000 flies, 1,000,000,000 generations, 9 reads would cost over a trillion"
    expect refusal("{endless} --favor gene=1 --coverage 9,5 --read-cost 1 --budget 9.99")
      == "drift: --budget buys no line of any design: the cheapest costs 10.00"
  })
}

test "a minimum that can't be met is refused before any breeding" with scenarios {
  priced = "{endless} --favor gene=1 --coverage 9,5 --read-cost 1"
  with_tool(() => {
    for tried in [
      "--min-replicates 11",
      "--replicates 2 --min-replicates 3",
      "--min-replicates 1000000000",
    ] {
      expect refusal("{priced} {tried}")
        == "drift: --min-replicates is above --replicates, the most lines that are tried (see --help)"
    }

    for budget in ["9.99", "29.99"] {
      expect refusal("{priced} --min-replicates 3 --budget {budget}")
        == "drift: --budget buys no design with --min-replicates 3: the cheapest costs 30.00"
    }
  })
}

test "a bad minimum, or one with no price, is refused before any breeding" with scenarios {
  command = "{endless} --favor gene=1"
  with_tool(() => {
    for minimum in ["0", "-1", "1000000001"] {
      expect refusal("{command} --pool-cost 1 --min-replicates {minimum}")
        == "drift: --min-replicates must be 1 to 1000000000 (see --help)"
    }

    for minimum in ["2.5", "1,000", "few"] {
      expect refusal("{command} --pool-cost 1 --min-replicates {minimum}")
        == "drift: --min-replicates has to be an integer (see --help)"
    }

    for minimum in [1, 3] {
      expect refusal("{command} --min-replicates {minimum}")
        == "drift: --min-replicates needs --fly-cost, --pool-cost or --read-cost (see --help)"
    }
  })
}

test "a mistake in a file is refused, with the file's name" with scenarios {
  options = "--favor gene=0.1 --population 9 --generations 2"
  with_tool(() => {
    expect refusal("x rates {options}") == "drift: x: no such file or folder"
    expect refusal("rates founders {options}")
      == "drift: rates: the columns have to be marker, chromosome, position and then one for each founder"
    expect refusal("founders founders {options}")
      == "drift: founders: the columns have to be chromosome, start and cm_per_mb"
  })
}

test "a reader that goes away ends the tool with 141" with scenarios {
  with_tool(() => {
    process = start_command(one_design)
    process.close_output()
    expect process.wait_for_exit(1m) == 141
  })
}

// The rest of the tests are the owner's worked cases, whose output is in golden/.
const case_founders = """
  marker,chromosome,position,l1,l2,l3,l4
  adh,2,1000000,1,0,0,0
  near,2,3000000,1,0,0,1
  hsp,3,5000000,0,1,1,0
  far,4,1000,0,1,0,1
  """

const case_rates = "chromosome,start,cm_per_mb\n2,0,3\n3,0,2\n4,0,0\n"
const golden = embed "golden/"

fn check_case(
  options: Str,
  output_file: Str,
  markers: Str = case_founders,
  map: Str = case_rates,
  stderr: Str = "",
) {
  (_, expected) = golden.first_where(file => file.0 == output_file) else panic("it's in golden/")
  with_files([("founders", markers), ("rates", map)], () => {
    result = run_command("founders rates --trials 40 --neutral-trials 99 {options}")
    expect (result.exit_code, result.stderr) == (0, stderr)
    expect result.stdout == expected.utf8_lossy()
  })
}

test "several coverages are compared, each with its own thresholds" with scenarios {
  check_case(
    "--favor adh=0.3 --population 60 --generations 10 --coverage 100,1,20,100 --replicates 2",
    "three_depths.txt",
  )
}

const case_prices = "--fly-cost 0.05 --pool-cost 20 --read-cost 1.5"

test "a plan has to detect every variant that has an advantage, and no other" with scenarios {
  designs = "--population 40,120 --generations 10 --coverage 15,60 --replicates 5"
  check_case(
    "--favor adh=0.4 --favor hsp=0.3 --favor far=0 {designs} {case_prices}",
    "two_targets.txt",
  )
}

test "a plan may cost the whole budget, once it's rounded up, and no more" with scenarios {
  (budget, output_file) = each(("52.81", "exact_budget.txt"), ("52.80", "a_cent_short.txt"))
  design = "--population 60 --generations 10 --coverage 50 --replicates 4"
  prices = "--fly-cost 0.010001 --pool-cost 0.1 --read-cost 0.07"
  check_case("--favor adh=0.3 {design} {prices} --budget {budget}", output_file)
}

test "a tie goes to fewer generations, and the largest seed can be rechecked" with scenarios {
  designs = "--population 40,100 --generations 4,5 --coverage 50 --replicates 2"
  check_case("--favor adh=1 {designs} --seed 9223372036854775807 --pool-cost 25", "tie.txt")
}

test "the CSV has each row's coverage and cost, and marks the plan" with scenarios {
  check_case(
    "--favor adh=0.5 --population 60 --generations 10 --coverage 10,50 --replicates 3 {case_prices} --csv",
    "plan.csv",
    case_founders.lines()[..3].join("\n"),
  )
}

test "a budget that buys no line is refused, with the lowest cost" with scenarios {
  designs = "--population 60,30 --generations 10 --coverage 50,20 --replicates 4"
  with_tool(() => {
    expect refusal("{favoring_gene} {designs} {case_prices} --budget 114.99")
      == "drift: --budget buys no line of any design: the cheapest costs 115.00"
    expect report_from("{favoring_gene} {designs} {case_prices} --budget 115").choice()
      == "No plan. Nearest: 1 replicate of 30 flies, 10 generations, 20 reads, costing 115.00"
  })
}

test "a plan that's raised to the minimum has that many lines' cost and rates" with scenarios {
  design = "--population 60 --generations 10 --coverage 60 --replicates 4"
  prices = "--fly-cost 0.010001 --pool-cost 0.1 --read-cost 0.07"
  check_case("--favor adh=0.4 {design} {prices} --min-replicates 3", "minimum_raises.txt")
}

test "a minimum changes no variant's own column, and no design's dash" with scenarios {
  designs = "--population 16,30,200 --generations 10 --coverage 40 --replicates 5"
  prices = "--fly-cost 0.0001 --pool-cost 20 --budget 5000"
  check_case(
    "--favor adh=0.6 --favor hsp=0.5 {designs} {prices} --min-replicates 4",
    "minimum_two_targets.txt",
  )
}

test "a design that needs more than the minimum keeps what it needs" with scenarios {
  design = "--population 60 --generations 10 --coverage 50 --replicates 4"
  check_case("--favor adh=0.3 {design} {case_prices} --min-replicates 2", "minimum_below_need.txt")
}

test "the nearest keeps to the minimum too" with scenarios {
  design = "--population 20 --generations 3 --coverage 10 --replicates 4"
  check_case("--favor adh=0.02 {design} {case_prices} --min-replicates 3", "minimum_nearest.txt")
}

const strong_case = "--favor adh=0.5 --population 120 --generations 10 --coverage 60 {case_prices}"

test "the CSV has every number of lines, and marks the plan at the minimum" with scenarios {
  check_case("{strong_case} --replicates 3 --min-replicates 3 --csv", "minimum.csv")
}

test "a minimum of 1 is the same as none" with scenarios {
  minimum = each("--min-replicates 1", "")
  check_case("{strong_case} --replicates 2 {minimum}", "minimum_of_one.txt")
}

// The second founder's variants are all dragged down as `strong` rises.
const rivals = """
  marker,chromosome,position,l1,l2
  strong,2,1000000,1,0
  weak,2,1100000,0,1
  idle,2,1200000,0,1
  plain,2,1300000,0,1
  """

const rival_rates = "chromosome,start,cm_per_mb\n2,0,3.2\n"
const rival_case = "--favor strong=0.3 --favor weak=0.01 --population 300 --generations 40"

test "there's no plan for a target that falls" with scenarios {
  check_case(
    "{rival_case} --replicates 2 --pool-cost 20",
    "falling_target.txt",
    rivals.lines()[..3].join("\n"),
    rival_rates,
  )
}

test "the CSV flags a marker that falls, unless it's a target" with scenarios {
  check_case(
    "{rival_case} --favor idle=0 --replicates 2 --csv",
    "falling_target.csv",
    rivals,
    rival_rates,
  )
}

const x_warning = "Warning: X is bred as an autosome, so results for its markers may be far off\n"

test "a marker on X ends the report's top block with a warning" with scenarios {
  design = "--population 200 --generations 20 --replicates 2"
  check_case(
    "--favor g=0.1:0 {design} --pool-cost 20 --min-replicates 2",
    "x_warning.txt",
    "marker,chromosome,position,l1,l2,l3,l4,l5,l6,l7,l8\ng,X,1000,1,0,0,0,0,0,0,0\n",
    "chromosome,start,cm_per_mb\nX,0,3\n",
  )
}

test "with --csv, the warning goes to standard error" with scenarios {
  check_case(
    "--favor adh=0.5 --population 60 --generations 10 --replicates 2 --csv",
    "x_warning.csv",
    "marker,chromosome,position,l1,l2,l3,l4\nadh,2,1000000,1,0,0,0\nwhite,ChrX,2700000,0,1,0,1\n",
    "chromosome,start,cm_per_mb\n2,0,3\nChrX,0,3\n",
    stderr: x_warning,
  )
}

test "just a marker on X brings the warning, and nothing else changes" with scenarios {
  x_names = ["X", "x", "chrX", "chrx", "CHRX", "cHrX"]
  other_names = ["Y", "XL", "2X", "chr", "chX", "chrX2", "chrchrX"]
  names = x_names.map(name => (name, x_warning)) + other_names.map(name => (name, ""))
  (name, warning) = names[each(0..names.size)]

  // The chromosome is given to a favored marker, a neutral one, or one that never varies. With
  // a _ after its name, it's an autosome that sorts in the same place.
  (marker, chromosome) = each(("gene", 2), ("far", 2), ("same", 3))
  files: List<(Str, Text)> = [
    ("named", founders.replace("{marker},{chromosome}", "{marker},{name}")),
    ("autosome", founders.replace("{marker},{chromosome}", "{marker},{name}_")),
    ("rates", "{rates}{name},0,2\n{name}_,0,2\n"),
  ]

  options = "rates --favor gene=0.6 --population 4,6 --generations 2 --coverage 30 {few_trials}"
  with_files(files.map(file => (file.0, file.1[..])), () => {
    unwarned = run_command("autosome {options}").stdout
    (top, some(rest)) = unwarned.cut_text("\n\n") else panic("it has several blocks")
    expect run_command("named {options}") == CommandResult { stdout: "{top}\n{warning}\n{rest}" }

    csv = run_command("autosome {options} --csv").stdout.replace(",{name}_,", ",{name},")
    expect run_command("named {options} --csv") == CommandResult { stdout: csv, stderr: warning }
  })
}

test "of the markers that are always carried along, the closest are listed" with scenarios {
  rows = List.filled_by(20, at => "m{at},2,{100_000 * at},1,0\n").join("")
  check_case(
    "--favor m6=0.3 --favor m16=0.3 --population 300 --generations 20 --replicates 2",
    "closest_carried.txt",
    "marker,chromosome,position,l1,l2\n{rows}",
    "chromosome,start,cm_per_mb\n2,0,1\n",
  )
}

test "a plan may have a size from an earlier --population" with scenarios {
  designs = "--population 120 --population 30 --generations 10 --coverage 60"
  check_case(
    "--favor adh=0.5 {designs} --replicates 2 --pool-cost 20",
    "repeated_sizes.txt",
    case_founders.lines()[..4].join("\n"),
    "chromosome,start,cm_per_mb\n2,0,3\n3,0,2\nX,0,3\n",  // An X with no marker brings no warning.
  )
}

test "repeated generations and coverages add up, but the last seed counts" with scenarios {
  designs = "--population 60 --generations 10 --generations 5 --coverage 100,20 --coverage 20,50"
  check_case(
    "--seed 9 --favor adh=0.5 {designs} --replicates 1 --seed 1 --csv",
    "repeated_lists.csv",
    case_founders.lines()[..2].join("\n"),
  )
}

test "coverages on both sides of 100 reads are compared, up to a billion" with scenarios {
  designs = "--population 60 --generations 10 --coverage 100,101,5000,1000000000"
  check_case(
    "--favor adh=0.4 {designs} --replicates 2 --csv",
    "deep_coverages.csv",
    """
      marker,chromosome,position,l1,l2,l3,l4,l5,l6,l7,l8
      adh,2,1000000,1,0,0,0,0,0,0,0
      near,2,3000000,0,1,1,1,1,1,1,1
      """,
  )
}

test "each size, number of generations, coverage and number of lines has its row" with scenarios {
  designs = "--population 21,60 --generations 4,10 --coverage 20,150"
  check_case(
    "--favor adh=0.4 {designs} --replicates 2 --fly-cost 0.05 --read-cost 0.5 --csv",
    "eight_designs.csv",
    case_founders.lines()[..2].join("\n"),
  )
}

test "rows may come in any order, and markers may share a position" with scenarios {
  design = "--population 61 --generations 10 --replicates 3"
  check_case(
    "--favor adh=0.6:1 {design} --seed -4 --male-crossovers",
    "shuffled_rows.txt",
    """
      marker,chromosome,position,l1,l2,l3,l4
      tip,2,30000000,1,0,0,1
      twin,2,1000000,1,0,0,0
      same,3,7,1,1,1,1
      adh,2,1000000,1,0,0,0
      near,2,3000000,1,0,0,1
      """,
    "chromosome,start,cm_per_mb\n2,2000000,0.5\n2,0,3\n3,0,2\n",
  )
}

test "the nearest lists its targets in the order that they were favored" with scenarios {
  design = "--population 60 --generations 10 --coverage 300 --replicates 3"
  check_case(
    "--favor hsp=0.2 --favor adh=0.3 {design} --pool-cost 20 --read-cost 0.1 --budget 200",
    "deep_nearest.txt",
  )
}

const priced_case = "founders rates --favor gene=0.4 --population 60 --generations 10"

test "a later --coverage can make a design too dear" with scenarios {
  with_tool(() => {
    expect refusal(
      "{priced_case} --coverage 20 --coverage 1000000000 --replicates 2 --read-cost 1000"
    )
      == "drift: 2 replicates of 60 flies, 10 generations, 1,000,000,000 reads would cost over a trillion"
  })
}

test "a minimum is refused if it's above the replicates, or a cent above the budget"
    with scenarios {
  command = "{priced_case} --pool-cost 20 --min-replicates 3"
  with_tool(() => {
    expect refusal("{command} --replicates 2")
      == "drift: --min-replicates is above --replicates, the most lines that are tried (see --help)"
    expect refusal("{command} --replicates 4 --budget 119.99")
      == "drift: --budget buys no design with --min-replicates 3: the cheapest costs 120.00"
  })
}

const whole_help: [u8] = embed "golden/help.txt"

test "the help has the rules, and each option with its default" with scenarios {
  with_tool(() => expect run_command("--help") == CommandResult { stdout: whole_help.utf8_lossy() })
}

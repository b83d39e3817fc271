// The owner's worked cases. Each one's whole output is in golden/.
import server/scenarios { run_command }
import ./tool { case_founders, case_prices, case_rates, with_files, x_warning }

const golden = embed "golden/"

fn check_case(
  options: Str,
  output_file: Str,
  markers: Str = case_founders,
  map: Str = case_rates,
  stderr: Str = "",
) {
  (_, expected) = golden.first_where(file => file.0 == output_file) else panic("it's in golden/")
  with_files([("founders", markers), ("rates", map)], () => {
    result = run_command("founders rates --trials 40 --neutral-trials 99 {options}")
    expect (result.exit_code, result.stderr) == (0, stderr)
    expect result.stdout == expected.utf8_lossy()
  })
}

// --- Designs and markers

test "several coverages are compared, each with its own thresholds" with scenarios {
  check_case(
    "--favor adh=0.3 --population 60 --generations 10 --coverage 100,1,20,100 --replicates 2",
    "three_depths.txt",
  )
}

test "coverages on both sides of 100 reads are compared, up to a billion" with scenarios {
  designs = "--population 60 --generations 10 --coverage 100,101,5000,1000000000"
  check_case(
    "--favor adh=0.4 {designs} --replicates 2 --csv",
    "deep_coverages.csv",
    """
      marker,chromosome,position,l1,l2,l3,l4,l5,l6,l7,l8
      adh,2,1000000,1,0,0,0,0,0,0,0
      near,2,3000000,0,1,1,1,1,1,1,1
      """,
  )
}

test "each size, number of generations, coverage and number of lines has its row" with scenarios {
  designs = "--population 21,60 --generations 4,10 --coverage 20,150"
  check_case(
    "--favor adh=0.4 {designs} --replicates 2 --fly-cost 0.05 --read-cost 0.5 --csv",
    "eight_designs.csv",
    case_founders.lines()[..2].join("\n"),
  )
}

test "repeated generations and coverages add up, but the last seed counts" with scenarios {
  designs = "--population 60 --generations 10 --generations 5 --coverage 100,20 --coverage 20,50"
  check_case(
    "--seed 9 --favor adh=0.5 {designs} --replicates 1 --seed 1 --csv",
    "repeated_lists.csv",
    case_founders.lines()[..2].join("\n"),
  )
}

test "rows may come in any order, and markers may share a position" with scenarios {
  design = "--population 61 --generations 10 --replicates 3"
  check_case(
    "--favor adh=0.6:1 {design} --seed -4 --male-crossovers",
    "shuffled_rows.txt",
    """
      marker,chromosome,position,l1,l2,l3,l4
      tip,2,30000000,1,0,0,1
      twin,2,1000000,1,0,0,0
      same,3,7,1,1,1,1
      adh,2,1000000,1,0,0,0
      near,2,3000000,1,0,0,1
      """,
    "chromosome,start,cm_per_mb\n2,2000000,0.5\n2,0,3\n3,0,2\n",
  )
}

test "of the markers that are always carried along, the closest are listed" with scenarios {
  rows = List.filled_by(20, at => "m{at},2,{100_000 * at},1,0\n").join("")
  check_case(
    "--favor m6=0.3 --favor m16=0.3 --population 300 --generations 20 --replicates 2",
    "closest_carried.txt",
    "marker,chromosome,position,l1,l2\n{rows}",
    "chromosome,start,cm_per_mb\n2,0,1\n",
  )
}

// --- Plans

test "a plan has to detect every variant that has an advantage, and no other" with scenarios {
  designs = "--population 40,120 --generations 10 --coverage 15,60 --replicates 5"
  check_case(
    "--favor adh=0.4 --favor hsp=0.3 --favor far=0 {designs} {case_prices}",
    "two_targets.txt",
  )
}

test "a plan may cost the whole budget, once it's rounded up, and no more" with scenarios {
  (budget, output_file) = each(("52.81", "exact_budget.txt"), ("52.80", "a_cent_short.txt"))
  design = "--population 60 --generations 10 --coverage 50 --replicates 4"
  prices = "--fly-cost 0.010001 --pool-cost 0.1 --read-cost 0.07"
  check_case("--favor adh=0.3 {design} {prices} --budget {budget}", output_file)
}

test "a tie goes to fewer generations, and the largest seed can be rechecked" with scenarios {
  designs = "--population 40,100 --generations 4,5 --coverage 50 --replicates 2"
  check_case("--favor adh=1 {designs} --seed 9223372036854775807 --pool-cost 25", "tie.txt")
}

test "a plan may have a size from an earlier --population" with scenarios {
  designs = "--population 120 --population 30 --generations 10 --coverage 60"
  check_case(
    "--favor adh=0.5 {designs} --replicates 2 --pool-cost 20",
    "repeated_sizes.txt",
    case_founders.lines()[..4].join("\n"),
    "chromosome,start,cm_per_mb\n2,0,3\n3,0,2\nX,0,3\n",  // An X with no marker brings no warning.
  )
}

test "the nearest lists its targets in the order that they were favored" with scenarios {
  design = "--population 60 --generations 10 --coverage 300 --replicates 3"
  check_case(
    "--favor hsp=0.2 --favor adh=0.3 {design} --pool-cost 20 --read-cost 0.1 --budget 200",
    "deep_nearest.txt",
  )
}

test "the CSV has each row's coverage and cost, and marks the plan" with scenarios {
  check_case(
    "--favor adh=0.5 --population 60 --generations 10 --coverage 10,50 --replicates 3 {case_prices} --csv",
    "plan.csv",
    case_founders.lines()[..3].join("\n"),
  )
}

// --- Plans with a minimum

test "a plan that's raised to the minimum has that many lines' cost and rates" with scenarios {
  design = "--population 60 --generations 10 --coverage 60 --replicates 4"
  prices = "--fly-cost 0.010001 --pool-cost 0.1 --read-cost 0.07"
  check_case("--favor adh=0.4 {design} {prices} --min-replicates 3", "minimum_raises.txt")
}

test "a minimum changes no variant's own column, and no design's dash" with scenarios {
  designs = "--population 16,30,200 --generations 10 --coverage 40 --replicates 5"
  prices = "--fly-cost 0.0001 --pool-cost 20 --budget 5000"
  check_case(
    "--favor adh=0.6 --favor hsp=0.5 {designs} {prices} --min-replicates 4",
    "minimum_two_targets.txt",
  )
}

test "a design that needs more than the minimum keeps what it needs" with scenarios {
  design = "--population 60 --generations 10 --coverage 50 --replicates 4"
  check_case("--favor adh=0.3 {design} {case_prices} --min-replicates 2", "minimum_below_need.txt")
}

test "the nearest keeps to the minimum too" with scenarios {
  design = "--population 20 --generations 3 --coverage 10 --replicates 4"
  check_case("--favor adh=0.02 {design} {case_prices} --min-replicates 3", "minimum_nearest.txt")
}

const strong_case = "--favor adh=0.5 --population 120 --generations 10 --coverage 60 {case_prices}"

test "the CSV has every number of lines, and marks the plan at the minimum" with scenarios {
  check_case("{strong_case} --replicates 3 --min-replicates 3 --csv", "minimum.csv")
}

test "a minimum of 1 is the same as none" with scenarios {
  minimum = each("--min-replicates 1", "")
  check_case("{strong_case} --replicates 2 {minimum}", "minimum_of_one.txt")
}

// --- Targets that fall

// The second founder's variants are all dragged down as `strong` rises.
const rivals = """
  marker,chromosome,position,l1,l2
  strong,2,1000000,1,0
  weak,2,1100000,0,1
  idle,2,1200000,0,1
  plain,2,1300000,0,1
  """

const rival_rates = "chromosome,start,cm_per_mb\n2,0,3.2\n"
const rival_case = "--favor strong=0.3 --favor weak=0.01 --population 300 --generations 40"

test "there's no plan for a target that falls" with scenarios {
  check_case(
    "{rival_case} --replicates 2 --pool-cost 20",
    "falling_target.txt",
    rivals.lines()[..3].join("\n"),
    rival_rates,
  )
}

test "the CSV flags a marker that falls, unless it's a target" with scenarios {
  check_case(
    "{rival_case} --favor idle=0 --replicates 2 --csv",
    "falling_target.csv",
    rivals,
    rival_rates,
  )
}

// --- The warning about X

test "a marker on X ends the report's top block with a warning" with scenarios {
  design = "--population 200 --generations 20 --replicates 2"
  check_case(
    "--favor g=0.1:0 {design} --pool-cost 20 --min-replicates 2",
    "x_warning.txt",
    "marker,chromosome,position,l1,l2,l3,l4,l5,l6,l7,l8\ng,X,1000,1,0,0,0,0,0,0,0\n",
    "chromosome,start,cm_per_mb\nX,0,3\n",
  )
}

test "with --csv, the warning goes to standard error" with scenarios {
  check_case(
    "--favor adh=0.5 --population 60 --generations 10 --replicates 2 --csv",
    "x_warning.csv",
    "marker,chromosome,position,l1,l2,l3,l4\nadh,2,1000000,1,0,0,0\nwhite,ChrX,2700000,0,1,0,1\n",
    "chromosome,start,cm_per_mb\n2,0,3\nChrX,0,3\n",
    stderr: x_warning,
  )
}

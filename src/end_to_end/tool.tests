// What the tests in this folder share. They all run the real main on a simulated machine.
import server/scenarios { run_command }
import ../main
import ../printed { Report, Row, csv_rows }

pub const founders = """
  marker,chromosome,position,A,B,C,D
  gene,2,1000000,1,0,0,0
  near,2,1100000,0,1,1,1
  far,2,40000000,1,0,1,0
  other,3,1000000,1,1,0,0
  same,3,2000000,0,0,0,0
  """

pub const rates = "chromosome,start,cm_per_mb\n2,0,2\n3,0,2\n"

// Most of the owner's worked cases have these files and prices.
pub const case_founders = """
  marker,chromosome,position,l1,l2,l3,l4
  adh,2,1000000,1,0,0,0
  near,2,3000000,1,0,0,1
  hsp,3,5000000,0,1,1,0
  far,4,1000,0,1,0,1
  """

pub const case_rates = "chromosome,start,cm_per_mb\n2,0,3\n3,0,2\n4,0,0\n"
pub const case_prices = "--fly-cost 0.05 --pool-cost 20 --read-cost 1.5"

pub const few_trials = "--replicates 3 --trials 20 --neutral-trials 39"

// This command lacks only its sizes and generations, and the next is whole.
pub const favoring_gene = "founders rates --favor gene=0.6 {few_trials}"
pub const one_design = "{favoring_gene} --population 30 --generations 8 --coverage 30"

pub const eight_designs = "--population 12,30 --generations 4,8 --coverage 5,30"

pub const x_warning =
  "Warning: X is bred as an autosome, so results for its markers may be far off\n"

pub type Percent = Int where 1 <= it <= 99

// Installs the tool on a machine that has these files, each with its name and its text.
pub fn with_files(files: [(Str, Str)], scene: fn()) {
  scenarios.run(
    main.main,
    autostart: false,
    files: files.map(file => (file.0, file.1.bytes)),
    scene,
  )
}

pub fn with_tool(scene: fn()) {
  with_files([("founders", founders), ("rates", rates)], scene)
}

pub fn report_from(arguments: Str) -> Report { Report.of(run_command(arguments).stdout) }
pub fn csv_from(arguments: Str) -> List<Row> { csv_rows(run_command("{arguments} --csv").stdout) }

// Returns the first line of the message with which the command is refused.
pub fn refusal(arguments: Str) -> Text {
  result = run_command(arguments)
  expect (result.exit_code, result.stdout) == (2, "")
  result.stderr.lines()[0]
}

// The percent of trials that flagged this marker, for each number of replicates of one design. That
// has its flies, generations and reads.
pub fn percents_flagged(csv: [Row], design: (Int, Int, Int), marker: Str) -> List<Int> {
  csv.filter(row => design_of(row) == design and row.text("marker") == marker).map(row => {
    flagged = row.text("flagged").to_float() else panic("it's a share")
    (100.0 * flagged).round().to_int_clamped(0, 100)
  })
}

pub fn design_of(row: Row) -> (Int, Int, Int) {
  (row.number("population"), row.number("generations"), row.number("coverage"))
}

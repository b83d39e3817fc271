// What a run prints, and what that doesn't depend on.
import server/scenarios { CommandResult, run_command, start_command }
import ../printed { Report, Row }
import ./tool {
  Percent, csv_from, design_of, eight_designs, favoring_gene, few_trials, founders, one_design,
  percents_flagged, rates, report_from, with_files, with_tool, x_warning,
}

test "the summary has a row for each design" with scenarios {
  with_tool(() => {
    result = run_command(
      "founders rates --favor gene=0.6 --population 60,4 --generations 10,1,10 --coverage 30 {few_trials}"
    )
    expect (result.exit_code, result.stderr) == (0, "")
    report = Report.of(result.stdout)
    expect "{report.introduction}\n\n{report.summary}" == """
      5 markers on 2 chromosomes, 4 founders, 30 reads per marker, seed 1
      Trials: 39 neutral to set thresholds, 20 with the advantages, 20 neutral controls
      Favored: gene, advantage 0.6, dominance 0.5

      Replicates needed to detect each variant in 80% of trials, with 5% false alarms
        Flies  Generations    gene
            4            1  over 3
            4           10  over 3
           60            1  over 3
           60           10       2
      """
  })
}

test "the replicates in the summary are enough, going by the CSV, and no more than that" (
  seed: Int,
  power: Percent,
) with scenarios {
  var command = "founders rates --favor other=0.4 --favor gene=1 --population 12,30 --generations 8"
  command += " --coverage 30 {few_trials} --seed {seed} --power 0.{power.zero_pad(2)}"
  with_tool(() => {
    (summary, csv) = (report_from(command).summary_rows(), csv_from(command))
    expect summary.size == 2
    for row in summary {
      expect row.cells.keys() == ["Flies", "Generations", "other", "gene"]
      for marker in ["other", "gene"] {
        told = if row.text(marker) == "over3" { 4 } else { row.number(marker) }
        percents =
          percents_flagged(csv, (row.number("Flies"), row.number("Generations"), 30), marker)
        expect percents.size == 3
        expect percents[told - 1..].all(percent => percent >= power)
        expect told == 1 or percents[told - 2] < power
      }
    }
  })
}

test "designs are listed by size, then generations, then coverage" with scenarios {
  with_tool(() => {
    result = run_command("{favoring_gene} --population 9,4 --generations 2,1 --coverage 7,1")
    expect result.stdout.lines().filter(line => line.starts_with("==")).join("\n") == """
      == 4 flies, 1 generation, 1 read ==
      == 4 flies, 1 generation, 7 reads ==
      == 4 flies, 2 generations, 1 read ==
      == 4 flies, 2 generations, 7 reads ==
      == 9 flies, 1 generation, 1 read ==
      == 9 flies, 1 generation, 7 reads ==
      == 9 flies, 2 generations, 1 read ==
      == 9 flies, 2 generations, 7 reads ==
      """
  })
}

test "--csv prints a header, and a row for each marker and number of replicates" with scenarios {
  with_tool(() => {
    lines = run_command("{one_design} --csv").stdout.lines()
    expect lines.size == 1 + 3 * 5
    expect lines[15].ends_with(
      ",same,3,2000000,unlinked,,,0.0000,0.0000,0.0000,0.0000,0.0000,1.0000,1.0000,30,,"
    )
  })
}

test "just a marker on X brings the warning, and nothing else changes" with scenarios {
  x_names = ["X", "x", "chrX", "chrx", "CHRX", "cHrX"]
  other_names = ["Y", "XL", "2X", "chr", "chX", "chrX2", "chrchrX"]
  names = x_names.map(name => (name, x_warning)) + other_names.map(name => (name, ""))
  (name, warning) = names[each(0..names.size)]

  // The chromosome is given to a favored marker, a neutral one, or one that never varies. With
  // a _ after its name, it's an autosome that sorts in the same place.
  (marker, chromosome) = each(("gene", 2), ("far", 2), ("same", 3))
  files: List<(Str, Text)> = [
    ("named", founders.replace("{marker},{chromosome}", "{marker},{name}")),
    ("autosome", founders.replace("{marker},{chromosome}", "{marker},{name}_")),
    ("rates", "{rates}{name},0,2\n{name}_,0,2\n"),
  ]

  options = "rates --favor gene=0.6 --population 4,6 --generations 2 --coverage 30 {few_trials}"
  with_files(files.map(file => (file.0, file.1[..])), () => {
    unwarned = run_command("autosome {options}").stdout
    (top, some(rest)) = unwarned.cut_text("\n\n") else panic("it has several blocks")
    expect run_command("named {options}") == CommandResult { stdout: "{top}\n{warning}\n{rest}" }

    csv = run_command("autosome {options} --csv").stdout.replace(",{name}_,", ",{name},")
    expect run_command("named {options} --csv") == CommandResult { stdout: csv, stderr: warning }
  })
}

test "the same seed gives the same report" with scenarios {
  with_tool(() => expect run_command(one_design) == run_command("{one_design} --seed 1"))
}

test "a design's results don't depend on which others were asked for" with scenarios {
  with_tool(() => {
    others = "--population 9,30,31 --generations 2,8,9 --coverage 1,30,31"
    among_others = csv_from("{favoring_gene} {others}")
    alone = csv_from(one_design)
    expect alone.size == 3 * 5
    expect among_others.filter(row => design_of(row) == (30, 8, 30)) == alone
  })
}

// The row's headings and cells, in their order, apart from its cost and plan.
fn without_prices(row: Row) -> List<Text> {
  row.cells.keys()
    .filter(column => column != "cost" and column != "plan")
    .map(column => "{column}: {row.text(column)}")
}

test "prices, a budget and a minimum change no design's results" with scenarios {
  priced = each(
    "--fly-cost 0",
    "--read-cost 1 --budget 10",
    "--pool-cost 1 --min-replicates 2",
    "--read-cost 1 --budget 30 --min-replicates 3",
  )
  with_tool(() => {
    (before, after) =
      ("{favoring_gene} {eight_designs}", "{favoring_gene} {eight_designs} {priced}")
    expect report_from(after).details == report_from(before).details
    expect csv_from(after).map(without_prices) == csv_from(before).map(without_prices)
  })
}

test "a reader that goes away ends the tool with 141" with scenarios {
  with_tool(() => {
    process = start_command(one_design)
    process.close_output()
    expect process.wait_for_exit(1m) == 141
  })
}

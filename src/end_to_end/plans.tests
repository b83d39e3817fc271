// The experiment that a run with prices tells its user to pay for.
import server/scenarios
import ./tool {
  Percent, case_prices, csv_from, design_of, eight_designs, favoring_gene, few_trials, one_design,
  percents_flagged, refusal, report_from, with_tool,
}

test "any one price asks for a plan, even if it and the budget are 0" with scenarios {
  option = each("--fly-cost", "--pool-cost", "--read-cost")
  with_tool(() => {
    expect report_from("{one_design} --power 0.5 {option} 0 --budget 0").choice()
      == "Plan: 2 replicates of 30 flies, 8 generations, 30 reads, costing 0.00"
  })
}

test "a budget that buys no line is refused, with the lowest cost" with scenarios {
  designs = "--population 60,30 --generations 10 --coverage 50,20 --replicates 4"
  with_tool(() => {
    expect refusal("{favoring_gene} {designs} {case_prices} --budget 114.99")
      == "drift: --budget buys no line of any design: the cheapest costs 115.00"
    expect report_from("{favoring_gene} {designs} {case_prices} --budget 115").choice()
      == "No plan. Nearest: 1 replicate of 30 flies, 10 generations, 20 reads, costing 115.00"
  })
}

type Budget = Int where 78 <= it <= 1000
type Minimum = Int where 1 <= it <= 3

test "I'm told to run what I can afford, and a plan is the cheapest that works" (
  seed: Int,
  power: Percent,
  budget: Budget,
  minimum: Minimum,
) with scenarios {
  // At these prices, the cheapest line costs 78 and the dearest experiment 960.
  var command =
    "founders rates --favor other=1 --favor far=0 --favor gene=1 {few_trials} {eight_designs}"
  command += " --fly-cost 1 --pool-cost 10 --read-cost 1 --budget {budget}"
  command += " --seed {seed} --power 0.{power.zero_pad(2)} --min-replicates {minimum}"
  with_tool(() => {
    if budget < 78 * minimum {
      expect refusal(command).ends_with("the cheapest costs {78 * minimum}.00")
      return
    }

    csv = csv_from(command)
    var working = List<Int>(), chosen = List<(Text, Text, Int, Bool)>()
    for row in csv.filter(any_row => any_row.text("marker") == "gene") {
      (flies, generations, reads) = design_of(row)
      lines = row.number("replicates")
      cost = lines * (flies * generations + 2 * (10 + reads))
      expect row.text("cost") == "{cost}.00"

      works = ["other", "gene"].all(target => {
        percents_flagged(csv, design_of(row), target)[lines - 1..].all(percent => percent >= power)
      })

      if works and cost <= budget and lines >= minimum { working.push(cost) }
      if row.text("plan").is_empty() { continue }
      expect lines >= minimum
      var wording = "{lines.with_noun("replicate", "replicates")} of {flies} flies, "
      wording += "{generations} generations, {reads} reads, costing {cost}.00"
      chosen.push((row.text("plan"), wording, cost, works))
    }

    [(verdict, wording, cost, works)] = chosen else panic("one experiment is chosen")
    report = report_from(command)
    expect report.introduction.contains("Minimum:") == (minimum > 1)
    expect report.summary_rows().size == 8

    told = report.choice()
    expect cost <= budget
    if working.min() is some(lowest) {
      expect (verdict, cost, works) == ("plan", lowest, true)
      expect told == "Plan: {wording}"
    } else {
      expect verdict == "nearest"
      expect told == "No plan. Nearest: {wording}"
    }
  })
}

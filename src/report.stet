// Writes the results as a report for people to read.
import unicode { Align }
import ./carried { carried_along }
import ./findings { Finding, Method }
import ./neighbors { Role }
import ./plan { Goal, Offer }
import ./results { Advice, Results }
import ./thresholds { Share }

const most_carried_shown = 10

pub fn report_text(results: Results) -> Text {
  roles = results.roles()
  var sections: List<Text> = [introduction(results), summary(results)]
  if results.advice is some(advice) { sections.push(advice_text(results, advice)) }
  for finding in results.findings {
    sections.push("== {design_text(finding, with_reads: compares_coverages(results))} ==\n")
    sections.push(detections(results, finding, roles))
    sections.push(losses(results, finding, roles))
    sections.push(carried_text(results, finding, roles))
  }

  sections.join("\n")
}

fn compares_coverages(results: Results) -> Bool { results.coverages.size > 1 }

fn design_text(finding: Finding, with_reads: Bool) -> Text {
  text = "{finding.population} flies, {finding.generations.with_noun("generation", "generations")}"
  if with_reads { "{text}, {finding.coverage.with_noun("read", "reads")}" } else { text }
}

fn introduction(results: Results) -> Text {
  markers = results.stock.genome.markers
  method = results.method
  chromosomes = Set.of(markers.map(marker => marker.chromosome)).size
  var text = "{markers.size.with_noun("marker", "markers")} on "
  text += "{chromosomes.with_noun("chromosome", "chromosomes")}, "
  text += "{results.stock.founders.size.with_noun("founder", "founders")}, "
  text += "{coverages_text(results)} per marker, seed {results.seed}\n"
  text += "Trials: {method.calibration_trials} neutral to set thresholds, "
  text += "{method.judged_trials} with the advantages, {method.judged_trials} neutral controls\n"
  for variant in results.favored {
    text += "Favored: {name_of(results, variant.marker)}, "
    text += "advantage {variant.advantage}, dominance {variant.dominance}\n"
  }

  if results.advice is some(advice) and advice.goal.min_replicates > 1 {
    text += "Minimum: {advice.goal.min_replicates.with_noun("replicate", "replicates")}\n"
  }

  if warning(results) is some(line) { text += "{line}\n" }
  text
}

// This ends the introduction. The CSV has no place for it.
pub fn warning(results: Results) -> Text? {
  if not results.stock.genome.markers.any(marker => marker.is_on_x()) { return none }
  "Warning: X is bred as an autosome, so results for its markers may be far off"
}

// Such as "80 reads", or "1, 20 or 100 reads".
fn coverages_text(results: Results) -> Text {
  last = results.coverages.size - 1
  deepest = results.coverages[last].with_noun("read", "reads")
  if last == 0 { return deepest }
  "{results.coverages[..last].map(coverage => coverage.with_commas()).join(", ")} or {deepest}"
}

fn summary(results: Results) -> Text {
  var header: List<Text> = ["Flies", "Generations"]
  if compares_coverages(results) { header.push("Reads") }
  header += favored_names(results)
  if results.advice is not none { header += ["Replicates", "Cost"] }

  var rows: List<List<Text>> = [header]
  for finding in results.findings {
    var row: List<Text> = ["{finding.population}", "{finding.generations}"]
    if compares_coverages(results) { row.push("{finding.coverage}") }
    for answer in results.replicates_needed(finding) {
      row.push(if answer is some(lines) { "{lines}" } else { "over {finding.thresholds.most()}" })
    }

    if results.advice is some(advice) { row += price_cells(results, finding, advice.goal) }
    rows.push(row)
  }

  Method { power, false_alarms, .. } = results.method
  rates = "in {share_text(power)} of trials, with {share_text(false_alarms)} false alarms"
  "Replicates needed to detect each variant {rates}\n{table_of(rows)}"
}

fn price_cells(results: Results, finding: Finding, goal: Goal) -> List<Text> {
  replicates = goal.replicates_needed(finding, results.method) else return ["-", "-"]
  ["{replicates}", "{goal.cost(finding, replicates)}"]
}

fn advice_text(results: Results, advice: Advice) -> Text {
  Offer { finding, experiment, cost } = advice.choice.offer
  detected = results.findings[finding].selection.flags.at(experiment.replicates)
  rechecked = advice.rechecked else panic("only the CSV goes without a recheck")
  var rows: List<List<Text>> = [["Favored", "Detected", "Rechecked"]]
  for target in advice.goal.targets {
    rows.push([
      name_of(results, target),
      percent_with_interval(detected.by_marker[target], results.method.judged_trials),
      percent_with_interval(rechecked.by_marker[target], results.method.judged_trials),
    ])
  }

  label = match advice.choice.verdict {
    :plan => "Plan"
    :nearest => "No plan. Nearest"
  }

  "{label}: {experiment.description()}, costing {cost}\n{table_of(rows)}"
}

fn detections(results: Results, finding: Finding, roles: [Role]) -> Text {
  trials = results.method.judged_trials
  linked = markers_where(roles, (_, role) => role is :linked(..))
  unlinked = markers_where(roles, (_, role) => role is :unlinked)
  var rows: List<List<Text>> = [
    ["Replicates", "Threshold", "False alarms"] + favored_names(results) + ["Linked", "Unlinked"],
  ]
  for replicates in 1..=finding.thresholds.most() {
    flags = finding.selection.flags.at(replicates)
    var row: List<Text> = [
      "{replicates}",
      "{finding.thresholds.at(replicates)}",
      percent(results.per_trial(finding.control.flags.at(replicates).at_all)),
    ]
    for variant in results.favored {
      row.push(percent_with_interval(flags.by_marker[variant.marker], trials))
    }

    row.push(results.flagged_per_trial(flags, linked).to_fixed(2))
    row.push(results.flagged_per_trial(flags, unlinked).to_fixed(2))
    rows.push(row)
  }

  "Detection rates (95% interval), and neutral markers flagged per trial\n{table_of(rows)}"
}

fn losses(results: Results, finding: Finding, roles: [Role]) -> Text {
  var rows: List<List<Text>> = [["Favored", "Start", "End", "Fixed", "Lost", "Lost in controls"]]
  for variant in results.favored {
    shares = results.shares(finding, variant.marker)
    rows.push([
      name_of(results, variant.marker),
      percent(shares.start),
      percent(shares.end),
      percent(shares.fixed),
      percent(shares.lost),
      percent(shares.lost_in_controls),
    ])
  }

  var text =
    "Mean frequencies, and the share of lines that fixed or lost a variant\n{table_of(rows)}"
  varied = markers_where(
    roles,
    (marker, role) => role is not :favored and results.stock.founders_differ(marker),
  )
  if not varied.is_empty() {
    text += "  Neutral markers that lost a variant, per line: "
    text += "{results.losses_per_line(finding.selection, varied).to_fixed(2)} of {varied.size} "
    text += "({results.losses_per_line(finding.control, varied).to_fixed(2)} in controls)\n"
  }

  text
}

fn carried_text(results: Results, finding: Finding, roles: [Role]) -> Text {
  carried = carried_along(finding, roles, results.method)
  replicates = finding.thresholds.most().with_noun("replicate", "replicates")
  var text = "Neutral markers carried along, with {replicates}: "
  if carried.is_empty() { return "{text}none\n" }
  text += "{carried.size}"
  if carried.size > most_carried_shown { text += " (the {most_carried_shown} most often flagged)" }

  var rows: List<List<Text>> = [["Marker", "Neighbor", "cM", "Start", "End", "Flagged"]]
  for shown in carried.first_items(most_carried_shown) {
    shares = results.shares(finding, shown.marker)
    rows.push([
      name_of(results, shown.marker),
      name_of(results, shown.neighbor),
      "{shown.distance}",
      percent(shares.start),
      percent(shares.end),
      percent(results.per_trial(shown.trials_flagged)),
    ])
  }

  "{text}\n{table_of(rows)}"
}

fn markers_where(roles: [Role], is_kept: fn(Size, Role) -> Bool) -> List<Size> {
  var markers = List<Size>()
  for marker, role in roles {
    if is_kept(marker, role) { markers.push(marker) }
  }

  markers
}

fn name_of(results: Results, marker: Size) -> Text { results.stock.genome.markers[marker].name }

fn favored_names(results: Results) -> List<Text> {
  results.favored.map(variant => name_of(results, variant.marker))
}

// An indented table, whose first row is its header.
fn table_of(rows: [List<Text>]) -> Text {
  unicode.format_table(rows.map(row => [""] + row), List.filled(rows[0].size + 1, Align.right))
}

fn share_text(share: Share) -> Text { "{(share * 100).text().without_trailing_zeros()}%" }

fn percent(share: F64) -> Text { "{(100.0 * share).to_fixed(1)}%" }

// Adds Wilson's 95% interval, in whole percents, which is padded so that a column's rates line up.
fn percent_with_interval(part: Int, total: Int) -> Text {
  z = 1.959964
  center = F64(part) + z * z / 2.0
  margin = z * (F64(part) * (F64(total - part) / F64(total)) + z * z / 4.0).sqrt()
  (low, high) = (center - margin, center + margin)
  scale = 100.0 / (F64(total) + z * z)

  // With no successes, rounding could put the low end just under 0.
  interval = "({(low * scale).abs().to_fixed(0)}-{(high * scale).to_fixed(0)})"
  "{percent(F64(part) / F64(total))} {interval.pad_start(8)}"
}

// The report for people to read.
import unicode { Align }
import ./amount { Amount }
import ./neighbors { Role, role_of }
import ./plan { Choice, Goal, Offer }
import ./population { Stock }
import ./selection { Favored }
import ./findings { Finding, Flags, Method, Tally }
import ./thresholds { Share, whole }

const most_carried_shown = 10

pub data Report {
  stock: Stock,
  favored: List<Favored>,
  coverages: List<Amount>,
  seed: Int,
  method: Method,
  findings: List<Finding>,
  // This is none if no prices were given.
  advice: Advice? = none,
}

// `rechecked` is what the chosen experiment flagged when it was tried afresh. The CSV has none.
pub data Advice { goal: Goal, choice: Choice, rechecked: Flags? }

pub fn Report.text(self) -> Text {
  roles = @roles()
  var sections: List<Text> = [@introduction(), @summary()]
  if @advice is some(advice) { sections.push(@advice_text(advice)) }
  for finding in @findings {
    sections.push("== {design_text(finding, with_reads: @compares_coverages())} ==\n")
    sections.push(@detections(finding, roles))
    sections.push(@losses(finding, roles))
    sections.push(@carried_along(finding, roles))
  }

  sections.join("\n")
}

fn Report.compares_coverages(self) -> Bool { @coverages.size > 1 }

fn design_text(finding: Finding, with_reads: Bool) -> Text {
  text = "{finding.population} flies, {finding.generations.with_noun("generation", "generations")}"
  if with_reads { "{text}, {finding.coverage.with_noun("read", "reads")}" } else { text }
}

// Each marker's role.
pub fn Report.roles(self) -> List<Role> {
  List.filled_by(
    @stock.genome.markers.size,
    marker => role_of(marker, @stock.genome.markers, @favored),
  )
}

// The number of lines that a finding's fates add up.
pub fn Report.lines_bred(self, finding: Finding) -> Int {
  @method.judged_trials * finding.thresholds.most()
}

pub fn Report.haplotypes_bred(self, finding: Finding) -> Int {
  2 * finding.population * @lines_bred(finding)
}

fn Report.introduction(self) -> Text {
  markers = @stock.genome.markers
  chromosomes = Set.of(markers.map(marker => marker.chromosome)).size
  var text = "{markers.size.with_noun("marker", "markers")} on "
  text += "{chromosomes.with_noun("chromosome", "chromosomes")}, "
  text += "{@stock.founders.size.with_noun("founder", "founders")}, "
  text += "{@coverages_text()} per marker, seed {@seed}\n"
  text += "Trials: {@method.calibration_trials} neutral to set thresholds, "
  text += "{@method.judged_trials} with the advantages, {@method.judged_trials} neutral controls\n"
  for variant in @favored {
    text += "Favored: {@name_of(variant.marker)}, "
    text += "advantage {variant.advantage}, dominance {variant.dominance}\n"
  }

  if @advice is some(advice) and advice.goal.min_replicates > 1 {
    text += "Minimum: {advice.goal.min_replicates.with_noun("replicate", "replicates")}\n"
  }

  if @warning() is some(warning) { text += "{warning}\n" }
  text
}

// This ends the introduction. The CSV has no place for it.
pub fn Report.warning(self) -> Text? {
  if not @stock.genome.markers.any(marker => marker.is_on_x()) { return none }
  "Warning: X is bred as an autosome, so results for its markers may be far off"
}

// Such as "80 reads", or "1, 20 or 100 reads".
fn Report.coverages_text(self) -> Text {
  last = @coverages.size - 1
  deepest = @coverages[last].with_noun("read", "reads")
  if last == 0 { return deepest }
  "{@coverages[..last].map(coverage => coverage.with_commas()).join(", ")} or {deepest}"
}

fn Report.summary(self) -> Text {
  var header: List<Text> = ["Flies", "Generations"]
  if @compares_coverages() { header.push("Reads") }
  header += @favored_names()
  if @advice is not none { header += ["Replicates", "Cost"] }

  var rows: List<List<Text>> = [header]
  for finding in @findings {
    var row: List<Text> = ["{finding.population}", "{finding.generations}"]
    if @compares_coverages() { row.push("{finding.coverage}") }
    for answer in @replicates_needed(finding) {
      row.push(if answer is some(lines) { "{lines}" } else { "over {finding.thresholds.most()}" })
    }

    if @advice is some(advice) { row += @price_cells(finding, advice.goal) }
    rows.push(row)
  }

  rates =
    "in {share_text(@method.power)} of trials, with {share_text(@method.false_alarms)} false alarms"
  "Replicates needed to detect each variant {rates}\n{table_of(rows)}"
}

fn Report.price_cells(self, finding: Finding, goal: Goal) -> List<Text> {
  replicates = goal.replicates_needed(finding, @method) else return ["-", "-"]
  ["{replicates}", "{goal.cost(finding, replicates)}"]
}

// The replicates needed for each favored variant, in the order of `favored`.
fn Report.replicates_needed(self, finding: Finding) -> List<Int?> {
  claim result.size == @favored.size

  // Each comes from the variant's own detections, in the trials that had the advantages.
  claim every at, variant in @favored {
    finding.selection.needs(variant.marker, @method, result[at])
  }

  @favored.map(variant => finding.selection.replicates_needed(variant.marker, @method))
}

fn Report.advice_text(self, advice: Advice) -> Text {
  Offer { finding, experiment, cost } = advice.choice.offer
  detected = @findings[finding].selection.flags.at(experiment.replicates)
  rechecked = advice.rechecked else panic("only the CSV goes without a recheck")
  var rows: List<List<Text>> = [["Favored", "Detected", "Rechecked"]]
  for target in advice.goal.targets {
    rows.push([
      @name_of(target),
      percent_with_interval(detected.by_marker[target], @method.judged_trials),
      percent_with_interval(rechecked.by_marker[target], @method.judged_trials),
    ])
  }

  label = match advice.choice.verdict {
    :plan => "Plan"
    :nearest => "No plan. Nearest"
  }

  "{label}: {experiment.description()}, costing {cost}\n{table_of(rows)}"
}

fn Report.detections(self, finding: Finding, roles: [Role]) -> Text {
  trials = @method.judged_trials
  var rows: List<List<Text>> = [
    ["Replicates", "Threshold", "False alarms"] + @favored_names() + ["Linked", "Unlinked"],
  ]
  for replicates in 1..=finding.thresholds.most() {
    flags = finding.selection.flags.at(replicates)
    var row: List<Text> = [
      "{replicates}",
      "{finding.thresholds.at(replicates)}",
      percent(finding.control.flags.at(replicates).at_all, trials),
    ]
    for variant in @favored {
      row.push(percent_with_interval(flags.by_marker[variant.marker], trials))
    }

    row.push(ratio(flags_among(flags, roles, role => role is :linked(..)), trials).to_fixed(2))
    row.push(ratio(flags_among(flags, roles, role => role is :unlinked), trials).to_fixed(2))
    rows.push(row)
  }

  "Detection rates (95% interval), and neutral markers flagged per trial\n{table_of(rows)}"
}

fn flags_among(flags: Flags, roles: [Role], is_counted: fn(Role) -> Bool) -> Int {
  var total = 0
  for marker, role in roles {
    if is_counted(role) { total += flags.by_marker[marker] }
  }

  total
}

fn Report.losses(self, finding: Finding, roles: [Role]) -> Text {
  (lines, haplotypes) = (@lines_bred(finding), @haplotypes_bred(finding))
  var rows: List<List<Text>> = [["Favored", "Start", "End", "Fixed", "Lost", "Lost in controls"]]
  for variant in @favored {
    fate = finding.selection.fates[variant.marker]
    rows.push([
      @name_of(variant.marker),
      percent(fate.ones_at_start, haplotypes),
      percent(fate.ones_at_end, haplotypes),
      percent(fate.fixed, lines),
      percent(fate.lost, lines),
      percent(finding.control.fates[variant.marker].lost, lines),
    ])
  }

  var text =
    "Mean frequencies, and the share of lines that fixed or lost a variant\n{table_of(rows)}"
  varied =
    markers_where(roles, (marker, role) => role is not :favored and @stock.founders_differ(marker))
  if not varied.is_empty() {
    text += "  Neutral markers that lost a variant, per line: "
    text += "{ratio(losses_among(finding.selection, varied), lines).to_fixed(2)} of {varied.size} "
    text += "({ratio(losses_among(finding.control, varied), lines).to_fixed(2)} in controls)\n"
  }

  text
}

fn losses_among(tally: Tally, markers: [Size]) -> Int {
  markers.sum(marker => tally.fates[marker].lost + tally.fates[marker].fixed)
}

// Lists the linked markers that were flagged more often than chance may flag any marker at all.
fn Report.carried_along(self, finding: Finding, roles: [Role]) -> Text {
  (trials, replicates) = (@method.judged_trials, finding.thresholds.most())
  flagged = finding.selection.flags.at(replicates).by_marker
  var carried = markers_where(roles, (marker, role) => {
    role is :linked(..) and flagged[marker] * whole > @method.false_alarms.units * trials
  })

  // Ties go to the closer, by the very digits that are shown, and then stay in the genome's order.
  carried.sort_by(marker => {
    (_, centimorgans) = link_of(roles[marker])
    (-flagged[marker], centimorgans.to_float() else panic("it was written from a number"))
  })

  var text =
    "Neutral markers carried along, with {replicates.with_noun("replicate", "replicates")}: "
  if carried.is_empty() { return "{text}none\n" }
  text += "{carried.size}"
  if carried.size > most_carried_shown { text += " (the {most_carried_shown} most often flagged)" }

  var rows: List<List<Text>> = [["Marker", "Neighbor", "cM", "Start", "End", "Flagged"]]
  for marker in carried.first_items(most_carried_shown) {
    (neighbor, centimorgans) = link_of(roles[marker])
    fate = finding.selection.fates[marker]
    rows.push([
      @name_of(marker),
      @name_of(neighbor),
      centimorgans,
      percent(fate.ones_at_start, @haplotypes_bred(finding)),
      percent(fate.ones_at_end, @haplotypes_bred(finding)),
      percent(flagged[marker], trials),
    ])
  }

  "{text}\n{table_of(rows)}"
}

// A carried marker's neighbor, and the centimorgans between them as the report shows them.
fn link_of(role: Role) -> (Size, Text) {
  :linked(neighbor, centimorgans) = role else panic("only linked markers are carried along")
  (neighbor, centimorgans.to_fixed(2))
}

fn markers_where(roles: [Role], is_kept: fn(Size, Role) -> Bool) -> List<Size> {
  var markers = List<Size>()
  for marker, role in roles {
    if is_kept(marker, role) { markers.push(marker) }
  }

  markers
}

fn Report.name_of(self, marker: Size) -> Text { @stock.genome.markers[marker].name }

fn Report.favored_names(self) -> List<Text> { @favored.map(variant => @name_of(variant.marker)) }

// An indented table, whose first row is its header.
fn table_of(rows: [List<Text>]) -> Text {
  unicode.format_table(rows.map(row => [""] + row), List.filled(rows[0].size + 1, Align.right))
}

fn share_text(share: Share) -> Text { "{(share * 100).text().without_trailing_zeros()}%" }

pub fn ratio(part: Int, total: Int) -> F64 { F64(part) / F64(total) }

fn percent(part: Int, total: Int) -> Text { "{(100.0 * ratio(part, total)).to_fixed(1)}%" }

// Adds Wilson's 95% interval, in whole percents, which is padded so that a column's rates line up.
fn percent_with_interval(part: Int, total: Int) -> Text {
  z = 1.959964
  center = F64(part) + z * z / 2.0
  margin = z * (F64(part) * ratio(total - part, total) + z * z / 4.0).sqrt()
  (low, high) = (center - margin, center + margin)
  scale = 100.0 / (F64(total) + z * z)

  // With no successes, rounding could put the low end just under 0.
  interval = "({(low * scale).abs().to_fixed(0)}-{(high * scale).to_fixed(0)})"
  "{percent(part, total)} {interval.pad_start(8)}"
}

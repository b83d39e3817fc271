// The results for every marker as CSV, for plotting.
import csv
import io
import ./amount { Amount }
import ./report { Report, ratio }

const columns: List<Text> = [
  "population", "generations", "replicates", "threshold",
  "marker", "chromosome", "position", "role", "neighbor", "neighbor_cm",
  "flagged", "flagged_in_controls", "start", "end", "fixed", "lost", "lost_in_controls",
  "coverage", "cost", "plan",
]

// Writes a row for each design, number of replicates and marker.
pub fn write_csv(report: Report, add: fn([u8]) fails io.Error) {
  markers = report.stock.genome.markers
  roles = report.roles()
  trials = report.method.judged_trials
  var out = csv.Writer.for_programs(',', line_ending: :lf)
  out.write_row(columns)
  for number, finding in report.findings {
    (lines, haplotypes) = (report.lines_bred(finding), report.haplotypes_bred(finding))
    for replicates in 1..=finding.thresholds.most() {
      purchase = purchase_cells(report, number, replicates)
      for index, marker in markers {
        fate = finding.selection.fates[index]
        role: List<Text> = match roles[index] {
          :favored => ["favored", "", ""]
          :linked(neighbor, centimorgans) => [
            "linked",
            markers[neighbor].name,
            centimorgans.to_fixed(4),
          ]
          :unlinked => ["unlinked", "", ""]
        }

        design: List<Text> = [
          "{finding.population}",
          "{finding.generations}",
          "{replicates}",
          "{finding.thresholds.at(replicates)}",
        ]
        place: List<Text> = [marker.name, marker.chromosome, "{marker.position}"]
        shares = [
          ratio(finding.selection.flags.at(replicates).by_marker[index], trials),
          ratio(finding.control.flags.at(replicates).by_marker[index], trials),
          ratio(fate.ones_at_start, haplotypes),
          ratio(fate.ones_at_end, haplotypes),
          ratio(fate.fixed, lines),
          ratio(fate.lost, lines),
          ratio(finding.control.fates[index].lost, lines),
        ]
        out.write_row(
          design + place + role + shares.map(share => share.to_fixed(4)) + copy purchase
        )
      }

      add(out.take_text())
    }
  }
}

// The coverage, cost and plan of the rows for this finding and number of replicates.
fn purchase_cells(report: Report, number: Size, replicates: Amount) -> List<Text> {
  finding = report.findings[number]
  advice = report.advice else return ["{finding.coverage}", "", ""]
  chosen = advice.choice.offer
  is_chosen = number == chosen.finding and replicates == chosen.experiment.replicates
  [
    "{finding.coverage}",
    "{advice.goal.cost(finding, replicates)}",
    if is_chosen { advice.choice.verdict.name } else { "" },
  ]
}

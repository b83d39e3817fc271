// The results for every marker as CSV, for plotting.
import csv
import io
import ./amount { Amount }
import ./results { Results }

const columns: List<Text> = [
  "population", "generations", "replicates", "threshold",
  "marker", "chromosome", "position", "role", "neighbor", "neighbor_cm",
  "flagged", "flagged_in_controls", "start", "end", "fixed", "lost", "lost_in_controls",
  "coverage", "cost", "plan",
]

// Writes a row for each design, number of replicates and marker.
pub fn write_csv(results: Results, add: fn([u8]) fails io.Error) {
  markers = results.stock.genome.markers
  roles = results.roles()
  var out = csv.Writer.for_programs(',', line_ending: :lf)
  out.write_row(columns)
  for number, finding in results.findings {
    for replicates in 1..=finding.thresholds.most() {
      purchase = purchase_cells(results, number, replicates)
      for index, marker in markers {
        shares = results.shares(finding, index)
        role: List<Text> = match roles[index] {
          :favored => ["favored", "", ""]
          :linked(neighbor, centimorgans) => [
            "linked",
            markers[neighbor].name,
            centimorgans.to_fixed(4),
          ]
          :unlinked => ["unlinked", "", ""]
        }

        design: List<Text> = [
          "{finding.population}",
          "{finding.generations}",
          "{replicates}",
          "{finding.thresholds.at(replicates)}",
        ]
        place: List<Text> = [marker.name, marker.chromosome, "{marker.position}"]
        figures = [
          results.per_trial(finding.selection.flags.at(replicates).by_marker[index]),
          results.per_trial(finding.control.flags.at(replicates).by_marker[index]),
          shares.start,
          shares.end,
          shares.fixed,
          shares.lost,
          shares.lost_in_controls,
        ]
        out.write_row(
          design + place + role + figures.map(figure => figure.to_fixed(4)) + copy purchase
        )
      }

      add(out.take_text())
    }
  }
}

// The coverage, cost and plan of the rows for this finding and number of replicates.
fn purchase_cells(results: Results, number: Size, replicates: Amount) -> List<Text> {
  finding = results.findings[number]
  advice = results.advice else return ["{finding.coverage}", "", ""]
  chosen = advice.choice.offer
  is_chosen = number == chosen.finding and replicates == chosen.experiment.replicates
  [
    "{finding.coverage}",
    "{advice.goal.cost(finding, replicates)}",
    if is_chosen { advice.choice.verdict.name } else { "" },
  ]
}

// The report for people to read.
import unicode { Align }
import ./population { Stock }
import ./selection { Favored }
import ./study { Finding, Method }
import ./thresholds { Share }

pub data Report {
  stock: Stock,
  favored: List<Favored>,
  coverage: Int,
  seed: Int,
  method: Method,
  findings: List<Finding>,
}

pub fn Report.text(self) -> Text { [@introduction(), @summary()].join("\n") }

fn Report.introduction(self) -> Text {
  markers = @stock.genome.markers
  chromosomes = Set.of(markers.map(marker => marker.chromosome)).size
  var text = "{markers.size.with_noun("marker", "markers")} on "
  text += "{chromosomes.with_noun("chromosome", "chromosomes")}, "
  text += "{@stock.founders.size.with_noun("founder", "founders")}, "
  text += "{@coverage.with_noun("read", "reads")} per marker, seed {@seed}\n"
  text += "Trials: {@method.calibration_trials} neutral to set thresholds, "
  text += "{@method.judged_trials} with the advantages, {@method.judged_trials} neutral controls\n"
  for variant in @favored {
    text += "Favored: {@name_of(variant.marker)}, "
    text += "advantage {variant.advantage}, dominance {variant.dominance}\n"
  }

  text
}

fn Report.summary(self) -> Text {
  var rows: List<List<Text>> = [["Flies", "Generations"] + @favored_names()]
  for finding in @findings {
    needs = @favored.map(variant => {
      if finding.selection.replicates_needed(variant.marker, @method) is some(lines) {
        "{lines}"
      } else {
        "over {finding.thresholds.size}"
      }
    })

    rows.push(["{finding.population}", "{finding.generations}"] + needs)
  }

  goal =
    "in {share_text(@method.power)} of trials, with {share_text(@method.false_alarms)} false alarms"
  "Replicates needed to detect each variant {goal}\n{table_of(rows)}"
}

fn Report.name_of(self, marker: Size) -> Text { @stock.genome.markers[marker].name }

fn Report.favored_names(self) -> List<Text> { @favored.map(variant => @name_of(variant.marker)) }

// An indented table, whose first row is its header.
fn table_of(rows: [List<Text>]) -> Text {
  unicode.format_table(rows.map(row => [""] + row), List.filled(rows[0].size + 1, Align.right))
}

fn share_text(share: Share) -> Text { "{(share * 100).text().without_trailing_zeros()}%" }

// The neutral markers that were carried along by their favored neighbors.
import ./findings { Finding, Method }
import ./neighbors { Role }
import ./thresholds { whole }

// A distance on the map, to the two places that the report shows.
pub type Centimorgans = Decimal(2)

pub data Carried { marker: Size, neighbor: Size, distance: Centimorgans, trials_flagged: Int }

// Returns the linked markers that, with the most replicates, were flagged more often than chance
// may flag any marker at all. The most often flagged come first. Ties go to the closer, and then
// stay in the genome's order.
pub fn carried_along(finding: Finding, roles: [Role], method: Method) -> List<Carried> {
  flags = finding.selection.flags.at(finding.selection.flags.most())
  var carried = List<Carried>()
  for marker, role in roles {
    :linked(neighbor, centimorgans) = role else continue
    trials_flagged = flags.by_marker[marker]
    if trials_flagged * whole > method.false_alarms.units * method.judged_trials {
      carried.push(Carried { marker, neighbor, distance: rounded(centimorgans), trials_flagged })
    }
  }

  carried.sort_by(one => (-one.trials_flagged, one.distance))
  carried
}

// Rounds the float's exact value, as `to_fixed(2)` does. `round_to` and `Decimal.from_float` would
// take 2.675 up, although that float is just under the half.
fn rounded(centimorgans: F64) -> Centimorgans {
  nearest = (100.0 * centimorgans).round()

  // The product may itself have been rounded up to a half. `mul_add` doesn't round it.
  is_under_half = centimorgans.mul_add(100.0, 0.5 - nearest) < 0.0
  hundredths = nearest.to_int() else panic("a map of over a billion centimorgans was refused")
  Centimorgans.units(hundredths - Int(is_under_half))
}

// How each marker is placed relative to the favored ones.
import ./genome { Marker }
import ./selection { Favored }

// A linked marker is a neutral one on a favored one's chromosome. It names the nearest on the map.
pub type Role = favored | linked(neighbor: Size, centimorgans: F64) | unlinked

pub fn role_of(marker: Size, markers: [Marker], favored: [Favored]) -> Role {
  if favored.any(variant => variant.marker == marker) { return :favored }
  here = markers[marker]
  nearest = favored
      .filter(variant => markers[variant.marker].chromosome == here.chromosome)
      .min_by(variant => distance(here, markers[variant.marker]))
    else return :unlinked
  :linked(nearest.marker, distance(here, markers[nearest.marker]).0)
}

// In centimorgans, and then in base pairs to settle a tie.
fn distance(a: Marker, b: Marker) -> (F64, Int) {
  ((a.centimorgans - b.centimorgans).abs(), (a.position - b.position).abs())
}

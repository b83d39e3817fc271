// How each marker is placed relative to the favored ones.
import ./genome { Marker }
import ./selection { Favored }

// A linked marker is a neutral one that shares a chromosome with a target. It names the nearest
// target on the map.
pub type Role = favored | linked(neighbor: Size, centimorgans: F64) | unlinked

pub fn role_of(marker: Size, markers: [Marker], favored: [Favored]) -> Role {
  claim (result is :favored) == favored.any(variant => variant.marker == marker)

  // Only a variant that could have carried this marker along is named as its neighbor,
  claim if result is :linked(neighbor, _) {
    favored.any(variant => variant.marker == neighbor and could_carry(variant, marker, markers))
  }

  // and none is overlooked.
  claim if result is :unlinked {
    every variant in favored { not could_carry(variant, marker, markers) }
  }

  if favored.any(variant => variant.marker == marker) { return :favored }
  here = markers[marker]
  nearest = favored
      .filter(variant => variant.is_target())
      .filter(variant => markers[variant.marker].chromosome == here.chromosome)
      .min_by(variant => distance(here, markers[variant.marker]))
    else return :unlinked
  :linked(nearest.marker, distance(here, markers[nearest.marker]).0)
}

spec fn could_carry(variant: Favored, marker: Size, markers: [Marker]) -> Bool {
  variant.advantage > 0.0
    and marker < markers.size
    and variant.marker < markers.size
    and markers[variant.marker].chromosome == markers[marker].chromosome
}

// In centimorgans, and then in base pairs to settle a tie.
fn distance(a: Marker, b: Marker) -> (F64, Int) {
  ((a.centimorgans - b.centimorgans).abs(), (a.position - b.position).abs())
}

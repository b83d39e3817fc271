test "variants read back as they were given" (variants: List<Variant>) {
  haplotype = Haplotype.of(variants)
  expect List.filled_by(variants.size, marker => haplotype.variant_at(marker)) == variants
}

test "a marker keeps its own place at the edges of a word" {
  marker = each(0, 63, 64, 127, 128, 129)
  haplotype = Haplotype.of(List.filled_by(130, other => Variant(other == marker)))
  for other in 0..130 { expect haplotype.variant_at(other) == Int(other == marker) }
}

test "recombining copies the second haplotype where the mask is set" (
  markers: List<(Variant, Variant, Variant)>,
) {
  var child = Haplotype.of(markers.map(_ => Variant(1)))
  mask = Haplotype.of(markers.map(marker => marker.2)).words
  child.recombine(Haplotype.of(markers.map(m => m.0)), Haplotype.of(markers.map(m => m.1)), mask)
  for at, (first, second, choice) in markers {
    expect child.variant_at(at) == if choice == 1 { second } else { first }
  }
}

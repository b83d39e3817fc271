import ./samples { binomial_chances }

type Tries = Int where 101 <= it <= 1_000_000_000
type Thousandths = Int where 0 <= it <= 1000

// Sampling can't see an error of one part in a thousand, so this checks what makes rejection exact.
test "the hat keeps each number of hits in proportion to its true chance" (
  tries: Tries,
  rarity: Thousandths,
) {
  // This runs from a half down to the lowest chance that's given a hat.
  chance = 0.5 * (2.0 * fewest_for_hat / F64(tries)).pow(F64(rarity) / 1000.0)
  hat = Hat(tries, chance)
  (fewest, chances) = binomial_chances(tries, chance)
  var proportions = List<F64>()
  for step in -499..=499 {
    u = F64(step) / 1000.0
    hits = hat.proposal(u).floor().to_int(fewest, fewest + chances.size - 1) else continue
    kept = hat.share_kept(u, hits)
    expect hat.share_surely_kept(u) <= kept <= 1.0

    // The steeper the proposals are, the less often each is made.
    slope = (hat.proposal(u + 1e-6) - hat.proposal(u - 1e-6)) / 2e-6
    proportions.push(kept / slope / chances[hits - fewest])
  }

  expect proportions.size > 900
  expect proportions.all(proportion => (proportion / proportions[0] - 1.0).abs() < 1e-5)
}

test "a ratio of factorials keeps its digits, however large they are" {
  bottom = each(0, 1, 29, 30, 31, 5000, 999_999_000)
  var expected = 0.0
  for top in bottom + 1..=bottom + 100 {
    expected += F64(top).ln()
    expect (ln_factorial_ratio(top, bottom) - expected).abs() < 1e-11
    expect (ln_factorial_ratio(bottom, top) + expected).abs() < 1e-11
  }
}

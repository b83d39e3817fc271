// Draws from the binomial distribution, in a time that doesn't grow with the number of tries. Each
// result has its true chance, apart from the rounding of floats.
import random { Rng }

// A Hat only fits when at least this many hits are expected.
const fewest_for_hat = 10.0

// Returns how many of the tries hit. For a chance above a half, draw the misses instead.
pub fn draw_binomial(tries: Size, chance: F64, edit rng: Rng) -> Int {
  require 0.0 < chance <= 0.5
  claim 0 <= result <= tries

  if F64(tries) * chance < fewest_for_hat {
    draw_by_inversion(tries, chance, edit rng)
  } else {
    draw_by_rejection(tries, chance, edit rng)
  }
}

// Walks up from 0 hits, until their chances add up to more than a random point.
fn draw_by_inversion(tries: Size, chance: F64, edit rng: Rng) -> Int {
  odds = chance / (1.0 - chance)

  // Rounding may leave all the chances just short of the point, and then it starts again.
  loop {
    var point = rng.float(), exactly = (F64(tries) * (-chance).log1p()).exp()
    for hits in 0..=tries {
      if point < exactly { return hits }
      point -= exactly
      exactly *= odds * F64(tries - hits) / F64(hits + 1)
      if exactly == 0.0 { break }
    }
  }
}

// Proposes numbers of hits from a hat, and keeps just enough of each to give it its true chance.
fn draw_by_rejection(tries: Size, chance: F64, edit rng: Rng) -> Int {
  hat = Hat(tries, chance)
  loop {
    u = rng.float() - 0.5
    hits = hat.proposal(u).floor().to_int(0, tries) else continue
    v = rng.float()
    if v < hat.share_surely_kept(u) or v < hat.share_kept(u, hits) { return hits }
  }
}

// A curve that's easy to draw from, and is nowhere below the true chances. This is algorithm BTRS,
// and its letters and constants are those of W. Hörmann, "The generation of binomial random
// variates", Journal of Statistical Computation and Simulation 46 (1993).
type Hat { tries: Size, chance: F64, deviation: F64, a: F64, b: F64 }

fn Hat.new(tries: Size, chance: F64) -> Hat {
  deviation = (F64(tries) * chance * (1.0 - chance)).sqrt()
  b = 1.15 + 2.53 * deviation
  Hat { tries, chance, deviation, a: -0.0873 + 0.0248 * b + 0.01 * chance, b }
}

// `u` is from -0.5 to 0.5. The whole part of the result is the number of hits that it proposes.
fn Hat.proposal(self, u: F64) -> F64 {
  (2.0 * @a / (0.5 - u.abs()) + @b) * u + F64(@tries) * @chance + 0.5
}

// The true chance of the hits that `u` proposed, over the hat's height there.
fn Hat.share_kept(self, u: F64, hits: Int) -> F64 {
  mode = (F64(@tries + 1) * @chance).to_int() else panic("it's at most the number of tries")
  ln_over_mode = F64(hits - mode) * (@chance / (1.0 - @chance)).ln()
    + ln_factorial_ratio(mode, hits)
    + ln_factorial_ratio(@tries - mode, @tries - hits)
  slope = @a / (0.5 - u.abs()).powi(2) + @b
  ln_over_mode.exp() * slope / ((2.83 + 5.1 / @b) * @deviation)
}

// This is never above `share_kept`, and saves working that out for most draws.
fn Hat.share_surely_kept(self, u: F64) -> F64 {
  if u.abs() <= 0.43 { 0.92 - 4.2 / @b } else { 0.0 }
}

// Returns ln(top! / bottom!).
fn ln_factorial_ratio(top: Int, bottom: Int) -> F64 {
  (x, y) = (F64(top), F64(bottom))
  if min(top, bottom) < 30 { return (x + 1.0).ln_gamma() - (y + 1.0).ln_gamma() }

  // Subtracting two large logarithms would lose digits, so this subtracts their Stirling series.
  (y + 0.5) * ((x - y) / y).log1p() + (x - y) * (x.ln() - 1.0) + stirling_tail(x) - stirling_tail(y)
}

// What Stirling's formula leaves out of ln(x!). From 30 up, this is right to 13 places.
fn stirling_tail(x: F64) -> F64 {
  inverse = 1.0 / x
  inverse / 12.0 - inverse.powi(3) / 360.0 + inverse.powi(5) / 1260.0
}

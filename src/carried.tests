test "a distance is rounded by its exact value, and a true half goes up" {
  expect [0.0, 0.004, 0.125, 1.005, 2.675, 1e9].map(distance => "{rounded(distance)}").join(" ")
    == "0.00 0.00 0.13 1.00 2.67 1000000000.00"
}

type WholeCentimorgans = Int where 0 <= it < 1_000_000_000

test "a distance has the digits of to_fixed, at each half and on both sides of it" (
  start: WholeCentimorgans,
) {
  for hundredths in 0..100 {
    half = F64(1000 * start + 10 * hundredths + 5) / 1000.0
    for distance in [F64.from_bits(half.bits() - 1), half, F64.from_bits(half.bits() + 1)] {
      expect "{rounded(distance)}" == distance.to_fixed(2)
    }
  }
}

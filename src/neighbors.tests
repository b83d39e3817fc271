import ./samples { genome_of }

test "a neutral marker's neighbor is the nearest favored one on its chromosome" {
  markers = genome_of([
    ("2", 0.0),
    ("2", 1.0),
    ("2", 7.0),
    ("2", 7.0),
    ("2", 7.0),
    ("2", 7.0),
    ("3", 0.0),
  ]).markers
  favored = [0, 2, 5].map(marker => Favored { marker, advantage: 0.1, dominance: 0.5 })
  expect List.filled_by(7, marker => role_of(marker, markers, favored))
    == [:favored, :linked(0, 1.0), :favored, :linked(2, 0.0), :linked(5, 0.0), :favored, :unlinked]
}

test "a nearer variant with no advantage isn't the neighbor" {
  markers = genome_of([("2", 0.0), ("2", 3.0), ("2", 4.0)]).markers
  favored = [
    Favored { marker: 0, advantage: 0.3, dominance: 0.5 },
    Favored { marker: 2, advantage: 0.0, dominance: 0.5 },
  ]

  expect role_of(1, markers, favored) == :linked(0, 3.0)
}

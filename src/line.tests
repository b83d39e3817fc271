import ./samples { stock_of }

fn sample_line(generations: [Int]) -> List<Census> {
  stock = stock_of([("2", 0.0), ("2", 20.0), ("3", 0.0)], ["001", "011", "110"])
  var rng = random.new(7)
  breed_line(stock, [], 50, generations, edit rng)
}

test "generation 0 is the founding flies, and each later one is bred once" {
  stock = stock_of([("2", 0.0), ("2", 20.0), ("3", 0.0)], ["001", "011", "110"])
  var rng = random.new(7)
  var line = Population.found(stock, 50, edit rng)
  for census in sample_line([0, 1, 2, 3]) {
    expect census.counts == line.counts()
    line.breed(stock, [], edit rng)
  }
}

test "taking a census doesn't change how a line turns out" {
  expect sample_line([0, 3, 3, 10])[3] == sample_line([10])[0]
}

test "the first value is for one replicate, and each push is for one more" {
  var tens = ByReplicates.filled_by(2, replicates => 10 * replicates)
  tens.push(30)
  expect (tens.most(), tens.at(1), tens.at(2), tens.at(3)) == (3, 10, 20, 30)
  expect tens.map(ten => ten / 10).values == [1, 2, 3]
}

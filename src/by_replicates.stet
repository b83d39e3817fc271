// Results that depend on how many replicate lines are used.

// A value for 1 replicate, for 2, and so on up to `most()`. Callers always give the number of
// replicates, and never an index.
pub data ByReplicates<T> { values: List<T> = [] }

pub fn ByReplicates.filled_by(most: Size, value_for: fn(Int) -> T) -> ByReplicates<T> {
  ByReplicates { values: List.filled_by(most, at => value_for(at + 1)) }
}

pub fn ByReplicates.most(self) -> Size { @values.size }

pub fn ByReplicates.at(self, replicates: Int) -> edit T { @values[replicates - 1] }

// Adds the value for one more replicate.
pub fn ByReplicates.push(edit self, take value: T) { @values.push(value) }

pub fn ByReplicates.map<T, U>(self, convert: fn(T) -> U) -> ByReplicates<U> {
  ByReplicates { values: @values.map(convert) }
}

// Other claims are worded with `most` and `at`, so a slip in either would change them too.
pub proof fn replicates_count_from_one<T>(results: ByReplicates<T>) {
  claim results.most() == results.values.size
  claim every at, value in results.values { identical(results.at(at + 1), value) }
}

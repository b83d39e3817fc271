// The range that every count on the command line shares.

// A number of flies, generations, reads, lines or trials.
pub type Amount = Int where 1 <= it <= 1_000_000_000

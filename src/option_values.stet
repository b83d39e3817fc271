// The values that options take, where std/cli has no type for them.
import ./amount { Amount }

// One use of `--favor`. It's cut at its last =, since a marker's name may have one too.
pub data Favor { marker: Text, numbers: Text }

pub Favor is Shown {
  fn text(self) -> Text { "{@marker}={@numbers}" }
}

pub Favor is FromText {
  misfit = "takes MARKER=S"

  fn read(text: Str) -> Favor? {
    (marker, numbers) = text.cut_last('=')
    Favor { marker, numbers: try numbers }
  }
}

// Numbers with commas between them.
pub data NumberList { values: List<Amount> }

pub NumberList is Shown {
  fn text(self) -> Text { @values.map(value => "{value}").join(",") }
}

pub NumberList is FromText {
  misfit = "must be whole numbers from 1 to 1000000000, with commas between them"

  fn read(text: Str) -> NumberList? {
    var values = List<Amount>()
    for part in text.split(',') {
      // This is more likely to be the end of 1,000 than a number of its own.
      if part.starts_with("0") { return none }
      values.push(try Amount.of(try part.to_int()))
    }

    NumberList { values }
  }
}

// Every use of an option that takes a list.
pub type NumberLists = List<NumberList> where it.size > 0

// Returns the numbers of all the lists, in rising order and without repeats.
pub fn merged(lists: [NumberList]) -> List<Amount> {
  claim is_merged(result, lists)

  var values = lists.flat_map(list => list.values)
  values.sort()
  values.dedup()
  values
}

pub spec fn is_merged(values: [Amount], lists: [NumberList]) -> Bool {
  (every value: Amount {
    values.has(value) == lists.any(list => list.values.has(value))
  }) and every at in 1..values.size { values[at - 1] < values[at] }
}

import ./samples { small_study, stock_of }

fn refused(pairs: [(Text, Text)]) -> Text {
  _ = parse_favored(pairs, small_study().stock) catch e { return e.message }
  "accepted"
}

test "a variant is additive unless its dominance is given" {
  expect parse_favored([("m2", "0.1"), ("m0", "2:1")], small_study().stock) == [
    Favored { marker: 2, advantage: 0.1, dominance: 0.5 },
    Favored { marker: 0, advantage: 2.0, dominance: 1.0 },
  ]
}

test "an advantage that can't be simulated is refused" {
  expect refused([("m0", "0:0")]) == "accepted"
  expect refused([("m9", "0.1")]) == "m9: there's no such marker"
  expect refused([("m0", "0.1"), ("m0", "0.2")]) == "m0: it's given twice"
  expect refused([("m3", "0.1")])
    == "m3: the founders all have the same variant there, so selection can't act"
  expect refused([("m0", each("", "10%", "inf"))]) == "m0: the advantage has to be a number"
  expect refused([("m0", "-0.1")]) == "m0: the advantage can't be negative"
  expect refused([("m0", "0.1:")]) == "m0: the dominance has to be a number"
  expect refused([("m0", each("1:1.1", "1:-1"))]) == "m0: the dominance has to be from 0 to 1"
  expect refused([("m0", "1e200"), ("m1", "1e200")])
    == "m1: the advantages are too large to multiply"
}

test "whether the founders differ goes by the marker that's named" {
  founders: List<Text> = ["0".repeat(70), "1{"0".repeat(68)}1"]
  stock = stock_of(List.filled(70, ("2", 0.0)), founders.map(text => text[..]))
  expect parse_favored([("m69", "0.1")], stock)[0].marker == 69
  expect parse_favored([("m64", "0.1")], stock) fails InputError { .. }
}

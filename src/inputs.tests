const founders_header = "marker,chromosome,position,A,B\n"
const rates_header = "chromosome,start,cm_per_mb\n"

fn stock_from(founder_rows: Str, rate_rows: Str) -> Stock {
  sites = parse_founders("{founders_header}{founder_rows}")
  make_stock(sites, parse_rates("{rates_header}{rate_rows}"), false)
}

fn refusal(founder_rows: Str, rate_rows: Str = "2,0,1\n") -> Text {
  _ = stock_from(founder_rows, rate_rows) catch e { return e.message }
  "accepted"
}

test "rows may come in any order, and keep their own variants" {
  stock = stock_from(
    "c,3,5,1,1\r\n b , 2 ,4000000, 0,1\r\n\r\na,2,1000000,1,0\r\n",
    "3,0,9\n2,3000000,0.5\n2,0,2\nX,0,1\n",
  )
  expect stock.genome.markers == [
    Marker { name: "a", chromosome: "2", position: 1_000_000, centimorgans: 0.0 },
    Marker { name: "b", chromosome: "2", position: 4_000_000, centimorgans: 4.5 },
    Marker { name: "c", chromosome: "3", position: 5, centimorgans: 0.0 },
  ]
  expect stock.founders == [Haplotype.of([1, 0, 1]), Haplotype.of([0, 1, 1])]
}

test "a distance is the sum of the rates at each megabase" (changes: List<(u8, u8)>, a: u8, b: u8) {
  rates = Map.of_pairs([(u8(0), u8(1))] + changes)
  rows = rates.map((start, rate) => "2,{Int(start) * 1_000_000},{rate}\n").join("")
  stock = stock_from("a,2,{Int(a) * 1_000_000},0,1\nb,2,{Int(b) * 1_000_000},0,1\n", rows)
  var rate: u8 = 0, expected = 0
  for megabase in 0..Int(max(a, b)) {
    rate = rates.get(u8(megabase)) else rate
    if megabase >= min(a, b) { expected += rate }
  }

  expect stock.genome.markers[1].centimorgans == F64(expected)
}

test "a rate so large that it would swallow the later distances is refused" {
  rows = "a,2,0,0,1\nb,2,1000000,0,1\nc,2,51000000,0,1\n"
  expect refusal(rows, "2,0,1e20\n2,1000000,2\n")
    == "the rates for chromosome 2 are too large to add up"
}

type Exponent = Int where -308 <= it <= 308

test "a distance is right, or else refused, whatever the rate before it" (
  exponent: Exponent,
  base_pairs: u32,
) {
  rows = "a,2,0,0,1\nb,2,1000000,0,1\nc,2,{1_000_000 + Int(base_pairs)},0,1\n"
  stock = stock_from(rows, "2,0,1e{exponent}\n2,1000000,2\n") catch e {
    expect exponent >= 9 and e.message == "the rates for chromosome 2 are too large to add up"
    return
  }

  distance = stock.genome.markers[2].centimorgans - stock.genome.markers[1].centimorgans
  expect (distance - 2e-6 * F64(base_pairs)).abs() < 1e-7
}

test "a mistake in the founders is refused" {
  expect refusal("") == "there are no markers"
  expect refusal("a,2,1,0,1\na,2,2,0,1\n") == "line 3: marker a is listed twice"
  expect refusal("a,2,1,0,N\n") == "line 2: the variant of founder B has to be 0 or 1"
  expect refusal(",2,1,0,1\n") == "line 2: marker can't be blank"
  expect refusal("a,2\u{1b}[2J,1,0,1\n") == "line 2: chromosome can't have control characters"
  expect refusal("a,2,{each("-1", "1.5", "9223372036854775808")},0,1\n")
    == "line 2: position has to be a whole number of base pairs, 0 or more"
  expect refusal("a,2,1,0\n") == "a row has a different number of cells than the header, on line 2"
  expect parse_founders(
    each("", "marker,chromosome,position\na,2,1\n", "a,b,c,d\n")
  ) fails InputError {
    message: "the columns have to be marker, chromosome, position and then one for each founder",
  }
}

test "a mistake in the rates is refused" {
  rows = "a,2,5,0,1\nb,2,9223372036854775807,0,1\n"
  expect refusal(rows, "2,5,0\n") == "accepted"
  expect refusal(rows, "2L,0,1\n") == "there's no rate for chromosome 2"
  expect refusal(rows, "2,6,1\n") == "the rates for chromosome 2 start after marker a"
  expect refusal(rows, "2,0,1\n2,0,2\n") == "line 3: chromosome 2 has two rates that start at 0"
  expect refusal(rows, "2,0,-1\n") == "line 2: cm_per_mb can't be negative"
  expect refusal(rows, "2,0,nan\n") == "line 2: cm_per_mb has to be a number"
  expect refusal(rows, "2,0,1e308\n") == "the rates for chromosome 2 are too large to add up"
  expect parse_rates("chromosome,start,end,cm_per_mb\n") fails InputError {
    message: "the columns have to be chromosome, start and cm_per_mb",
  }
}

test "a damaged file is read or refused, with no panic" (place: u8, damage: Char?, in_rates: Bool) {
  var files: List<Text> = ["a,2,10,0,1\n\"b\",2,20,1,0\nc,3,5,1,1\n", "2,0,1.5\n2,15,2\n3,0,1e1\n"]
  edit file = files[Int(in_rates)]
  at = Int(place) % file.size
  file = if damage is some(c) { "{file[..at]}{c}{file[at + 1..]}" } else { "{file[..at]}" }
  _ = refusal(files[0], files[1])
}

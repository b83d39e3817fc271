// Loads the stock and the advantages that the options name, and says where any mistake is.
import io
import ./advantages { parse_favored }
import ./inputs { InputError, make_stock, parse_founders, parse_rates }
import ./options { Options }
import ./population { Stock }
import ./selection { Favored }

pub fn load_stock(options: Options) -> Stock {
  claim if succeeds { result.has_male_crossovers == options.male_crossovers }

  founders = read_file(options.founders.path())
  crossovers = read_file(options.crossovers.path())
  sites = naming(options.founders.text(), () => parse_founders(founders))
  naming(options.crossovers.text(), () => {
    make_stock(sites, parse_rates(crossovers), options.male_crossovers)
  })
}

pub fn load_favored(options: Options, stock: Stock) -> List<Favored> {
  pairs = options.favor.map(favor => (favor.marker, favor.numbers))
  naming("--favor", () => parse_favored(pairs, stock))
}

fn read_file(path: Path) -> Text {
  io.read_text(path) catch e { fail InputError { message: "{e.unquoted()}" } }
}

// Runs `parse`, and puts the name of what it was reading in front of any mistake.
fn naming<T>(source: Str, parse: fn() -> T fails InputError) -> T {
  parse() catch e { fail InputError { message: "{source}: {e.message}" } }
}

// Reads the founders and the crossover rates from CSV, and checks them.
import csv
import ./genome { Genome, Marker }
import ./haplotype { Haplotype, Variant }
import ./population { Stock }

pub data InputError { message: Text }

// One row of the founders' file.
pub data Site { name: Text, chromosome: Text, position: Int, variants: List<Variant> }

// The crossover rate from `start` up to the start of the chromosome's next stretch.
pub data Stretch { start: Int, cm_per_mb: F64 }

// Each chromosome's stretches, in order.
pub data Rates { by_chromosome: Map<Text, List<Stretch>> }

const site_columns: List<Text> = ["marker", "chromosome", "position"]
const rate_columns: List<Text> = ["chromosome", "start", "cm_per_mb"]

// A gap is the difference between two markers' places on the map. Up to here, an F64 keeps that to
// within 1e-7 cM, which is less than a base pair's worth. Far beyond it, whole gaps round to 0.
const most_centimorgans = 1e9

// Returns the rows in order of chromosome and position.
pub fn parse_founders(text: Str) -> List<Site> {
  (header, rows) = read_table(text)
  if header.size <= site_columns.size or header[..site_columns.size] != site_columns {
    fail InputError {
      message: "the columns have to be marker, chromosome, position and then one for each founder",
    }
  }

  var sites = List<Site>(), names = Set<Text>()
  for row in rows {
    name = row.name(0, "marker")
    if names.has(name) { fail row.error("marker {name} is listed twice") }
    names.add(name)
    var variants = List<Variant>()
    for column in site_columns.size..header.size {
      variants.push(match row.cells[column] {
        "0" => 0
        "1" => 1
        else => fail row.error("the variant of founder {header[column]} has to be 0 or 1")
      })
    }

    sites.push(Site {
      name,
      chromosome: row.name(1, "chromosome"),
      position: row.base_pairs(2, "position"),
      variants,
    })
  }

  if sites.is_empty() { fail InputError { message: "there are no markers" } }
  sites.sort_by(site => (site.chromosome[..], site.position))
  sites
}

pub fn parse_rates(text: Str) -> Rates {
  (header, rows) = read_table(text)
  if header != rate_columns {
    fail InputError { message: "the columns have to be chromosome, start and cm_per_mb" }
  }

  var by_chromosome = Map<Text, List<Stretch>>(), seen = Set<(Text, Int)>()
  for row in rows {
    (chromosome, start) = (row.name(0, "chromosome"), row.base_pairs(1, "start"))
    cm_per_mb = row.cells[2].to_float() else fail row.error("cm_per_mb has to be a number")
    if cm_per_mb < 0.0 { fail row.error("cm_per_mb can't be negative") }
    if seen.has((chromosome, start)) {
      fail row.error("chromosome {chromosome} has two rates that start at {start}")
    }

    seen.add((chromosome, start))
    by_chromosome.get_or_insert(chromosome, []).push(Stretch { start, cm_per_mb })
  }

  for _, edit stretches in by_chromosome { stretches.sort_by(stretch => stretch.start) }
  Rates { by_chromosome }
}

// Places the sites from `parse_founders` on the genetic map. It fails if the rates don't cover
// them.
pub fn make_stock(sites: [Site], rates: Rates, has_male_crossovers: Bool) -> Stock {
  claim if succeeds { result.has_male_crossovers == has_male_crossovers }

  var markers = List<Marker>(), centimorgans = 0.0
  for at, site in sites {
    stretches = rates.by_chromosome.get(site.chromosome)
      else fail InputError { message: "there's no rate for chromosome {site.chromosome}" }
    if site.position < stretches[0].start {
      fail InputError {
        message: "the rates for chromosome {site.chromosome} start after marker {site.name}",
      }
    }

    if at > 0 and sites[at - 1].chromosome == site.chromosome {
      centimorgans += map_distance(stretches, sites[at - 1].position, site.position)
    } else {
      centimorgans = 0.0
    }

    if centimorgans > most_centimorgans {
      fail InputError {
        message: "the rates for chromosome {site.chromosome} are too large to add up",
      }
    }

    markers.push(Marker {
      name: site.name,
      chromosome: site.chromosome,
      position: site.position,
      centimorgans,
    })
  }

  founders = List.filled_by(sites[0].variants.size, founder => {
    Haplotype.of(sites.map(site => site.variants[founder]))
  })

  Stock { genome: Genome(markers), founders, has_male_crossovers }
}

// The centimorgans between two positions that the stretches cover.
fn map_distance(stretches: [Stretch], low: Int, high: Int) -> F64 {
  var at = stretches.partition_point(stretch => stretch.start <= low) - 1
  var reached = low, centimorgans = 0.0
  while reached < high {
    end = if stretches.get(at + 1) is some(next) { min(next.start, high) } else { high }
    centimorgans += F64(end - reached) / 1e6 * stretches[at].cm_per_mb
    reached = end
    at += 1
  }

  centimorgans
}

data Row { line: Int, cells: List<Text> }

// Returns the header, and the rows below it, which are all as wide. Every cell is trimmed.
fn read_table(text: Str) -> (List<Text>, List<Row>) {
  {
    var reader = csv.named_reader(text, ','), rows = List<Row>()
    while reader.next() {
      rows.push(Row { line: reader.line, cells: trimmed(reader.row) })
    }

    (trimmed(reader.names), rows)
  } catch e {
    fail InputError { message: "{e}" }
  }
}

fn trimmed(cells: [Text]) -> List<Text> { cells.map(cell => copy cell.trim()) }

fn Row.error(self, problem: Str) -> InputError { InputError { message: "line {@line}: {problem}" } }

fn Row.name(self, column: Size, title: Str) -> Text {
  cell = @cells[column]
  if cell.is_empty() { fail @error("{title} can't be blank") }
  if cell.chars.any(c => c.is_unsafe_to_print() or c is '\n' | '\t') {
    fail @error("{title} can't have control characters")
  }

  cell
}

fn Row.base_pairs(self, column: Size, title: Str) -> Int {
  if @cells[column].to_int() is some(position) and position >= 0 { return position }
  fail @error("{title} has to be a whole number of base pairs, 0 or more")
}

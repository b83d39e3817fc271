// Reads the advantages that the command line gives to variants.
import ./inputs { InputError }
import ./population { Stock }
import ./selection { Favored }

const default_dominance = 0.5

// Each pair is a marker's name, and then ADVANTAGE or ADVANTAGE:DOMINANCE.
pub fn parse_favored(pairs: [(Text, Text)], stock: Stock) -> List<Favored> {
  var favored = List<Favored>(), best_fitness = 1.0
  for (name, numbers) in pairs {
    marker = stock.genome.markers.find_where(known => known.name == name)
      else fail refusal(name, "there's no such marker")
    if favored.any(earlier => earlier.marker == marker) { fail refusal(name, "it's given twice") }
    if not stock.founders_differ(marker) {
      fail refusal(name, "the founders all have the same variant there, so selection can't act")
    }

    (advantage_text, dominance_text) = numbers.cut(':')
    advantage =
      advantage_text.to_float() else fail refusal(name, "the advantage has to be a number")
    if advantage < 0.0 { fail refusal(name, "the advantage can't be negative") }
    best_fitness *= 1.0 + advantage
    if not best_fitness.is_finite() {
      fail refusal(name, "the advantages are too large to multiply")
    }

    dominance = if dominance_text is some(text) {
      text.to_float() else fail refusal(name, "the dominance has to be a number")
    } else {
      default_dominance
    }

    if not (0.0 <= dominance <= 1.0) { fail refusal(name, "the dominance has to be from 0 to 1") }

    favored.push(Favored { marker, advantage, dominance })
  }

  favored
}

fn refusal(name: Str, problem: Str) -> InputError { InputError { message: "{name}: {problem}" } }

// A trial is one simulated run of the whole experiment, with all of its replicate lines.
import random
import ./amount { Amount }
import ./by_design { ByDesign }
import ./by_replicates { ByReplicates }
import ./line { Census, breed_line, keeps_losses }
import ./reads { Evidence, Score, sequence }
import ./scoresheet { Scoresheet }
import ./selection { Favored, targets_among }
import ./study { Study }

pub type Purpose =
  | calibration  // has no advantage, and sets the thresholds
  | control      // has no advantage, and is judged, to measure false alarms
  | selection    // has the advantages, and is judged

pub data TrialId { purpose: Purpose, number: Int where 0 <= it < 1_000_000_000 }

fn TrialId.stream(self) -> Int { 3 * @number + Int(@purpose) }

// No two trials draw from the same stream of random numbers, whatever their purposes.
pub proof fn trials_are_separate(a: TrialId, b: TrialId) {
  claim (a.stream() == b.stream()) == (a == b)
}

// One of a trial's lines, with its true counts at generation 0 and at each stage.
pub data Line { seed: u64, founded: Census, stages: List<Census> }

// Each marker's score from the first line, from the first two, and so on.
pub type Scores = ByReplicates<List<Score>>

pub type Trial {
  pub readonly id: TrialId,
  pub readonly lines: List<Line>,
  // In a trial with the advantages, a target scores 0 unless its reads rose in the lines scored.
  pub readonly scores: ByDesign<Scores>,
}

// A line's seed opens a stream of random numbers for each generation's reads, which has that
// generation's number. Breeding takes a number that no generation has. So a line's history doesn't
// depend on how it's sequenced, and a generation's reads don't depend on the other stages.
const breeding_stream = -1

pub fn run_trial(study: Study, id: TrialId) -> Trial {
  claim result.id == id and result.lines.size == study.replicates

  // The counts that a trial hands on total twice the population, and no lost variant returns.
  claim every line in result.lines { line.has_sound_counts(study) }

  // Calibration and control trials are neutral.
  claim before breed_line(_, favored, _, _, _) {
    if id.purpose == :selection {
      identical(favored, study.favored[..])
    } else {
      favored.is_empty()
    }
  }

  // A marker has to rise just if it has an advantage in this trial.
  claim before Scoresheet.new(_, must_rise) {
    every marker: Size {
      must_rise.has(marker)
        == (id.purpose == :selection
          and study.favored.any(variant => variant.marker == marker and variant.advantage > 0.0))
    }
  }

  // Every line is bred and sequenced as the study says.
  claim before breed_line(stock, _, size, _, _) {
    identical(stock, study.stock) and size == study.population
  }

  claim before sequence(_, coverage, _) { study.coverages.has(coverage) }

  // Each depth's scores are from reads that were drawn at its own coverage.
  claim every depth, coverage in study.coverages {
    was_sequenced_at(result.scores.by_depth, depth, coverage)
  }

  // Comparing generations or coverages breeds no extra lines.
  claim breed_line.calls.size == study.replicates

  // The first random stream that's opened is this trial's own, and it seeds all of the lines.
  claim before random.stream(seed, index) {
    random.stream called or (seed == study.seed and index == id.stream())
  }

  favored = if id.purpose == :selection { study.favored[..] } else { study.favored[..0] }
  lines = breed_lines(study, favored, line_seeds(study, id))
  scores = score_designs(study, lines, targets_among(favored))
  Trial { id, lines, scores }
}

fn line_seeds(study: Study, id: TrialId) -> List<u64> {
  var rng = random.stream(study.seed, id.stream())
  List.filled_by(study.replicates, _ => rng.next())
}

fn breed_lines(study: Study, favored: [Favored], seeds: [u64]) -> List<Line> {
  var counted: List<Int> = [0]
  for generation in study.generations { counted.push(generation) }

  var lines = List<Line>()
  for seed in seeds {
    var rng = random.stream(seed, breeding_stream)
    var censuses = breed_line(study.stock, favored, study.population, counted, edit rng)
    founded = censuses.remove(0)
    lines.push(Line { seed, founded, stages: censuses })
  }

  lines
}

fn score_designs(study: Study, lines: [Line], targets: [Size]) -> ByDesign<Scores> {
  var by_depth = List<List<Scores>>()
  for coverage in study.coverages { by_depth.push(score_stages(study, lines, coverage, targets)) }
  ByDesign { by_depth }
}

// Sequences every line with one coverage, and returns each stage's scores. The stages share their
// reads of generation 0.
fn score_stages(study: Study, lines: [Line], coverage: Amount, targets: [Size]) -> List<Scores> {
  claim result.size == study.generations.size

  // Every read is drawn at this coverage, and scored as one of that many.
  claim before sequence(_, drawn, _) { drawn == coverage }
  claim before Evidence.add(_, _, _, scored) { scored == coverage }

  var sheets = study.generations.map(_ => Scoresheet(study.stock.genome.markers.size, targets))
  for line in lines {
    before = read_pool(line.founded, coverage, line.seed, 0)
    for stage, edit sheet in sheets {
      after = read_pool(line.stages[stage], coverage, line.seed, study.generations[stage])
      sheet.add_line(before, after, coverage)
    }
  }

  var by_stage = List<Scores>()
  for sheet in take sheets { by_stage.push(sheet.into_scores()) }
  by_stage
}

// The generation's stream starts again for each coverage, so that its reads don't depend on which
// other coverages were asked for.
fn read_pool(census: Census, coverage: Amount, line_seed: u64, generation: Int) -> List<Int> {
  var rng = random.stream(line_seed, generation)
  sequence(census, coverage, edit rng)
}

spec fn Line.has_sound_counts(self, study: Study) -> Bool {
  @founded.counts.size == study.stock.genome.markers.size
    and adds_up(@founded, study.population)
    and @stages.size == study.generations.size
    and every later, census in @stages {
      adds_up(census, study.population)
        and keeps_losses(@founded, census)
        and every earlier in 0..later { keeps_losses(@stages[earlier], census) }
    }
}

spec fn adds_up(census: Census, size: Int) -> Bool {
  every count in census.counts {
    count.zeros >= 0 and count.ones >= 0 and count.zeros + count.ones == 2 * size
  }
}

// Whether the scores at this depth are the ones that came of sequencing with this coverage.
spec fn was_sequenced_at(by_depth: [List<Scores>], depth: Int, coverage: Amount) -> Bool {
  any score_stages(_, _, drawn, _) returned by_stage {
    drawn == coverage and 0 <= depth < by_depth.size and by_depth[depth] == by_stage
  }
}

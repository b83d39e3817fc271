// Scores every marker at one stage and coverage of a trial, as its lines are added one by one.
import ./amount { Amount }
import ./by_replicates { ByReplicates }
import ./reads { Evidence, Score }

pub type Scoresheet {
  // These markers score 0 unless their reads rose, so that they can't be above any threshold.
  targets: [Size],
  // How far each target's reads rose. Its `Evidence.excess` is half of this, but that's a float,
  // and whether a target rose is decided and proved in whole numbers.
  gains: List<Int>,
  evidence: List<Evidence>,  // for each marker
  // Each marker's score from the first line, from the first two, and so on.
  scores: ByReplicates<List<Score>> = ByReplicates {},
  lines: ProofOnly<List<LineReads>> = proof_only([]),
}
  claim @scores.most() == @lines.size and @gains.size == @targets.size
  claim every at, target in @targets { @gains[at] == gain(@lines, target) }
  // A target only has a score if its reads rose, in the lines that the score is for.
  claim every replicates in 1..=@scores.most() {
    every marker, score in @scores.at(replicates) {
      if @targets.has(marker) and score > 0 { gain(@lines[..replicates], marker) > 0 }
    }
  }

// A line's reads of each marker's variant 1, before and after breeding.
spec data LineReads { before: List<Int>, after: List<Int> }

// How many more of these lines' reads showed this marker's variant 1 after breeding than before.
spec fn gain(lines: [LineReads], marker: Int) -> Int {
  lines.sum(line => (line.after.get(marker) else 0) - (line.before.get(marker) else 0))
}

pub fn Scoresheet.new(markers: Size, targets: [Size]) -> Scoresheet {
  claim result.targets == targets and result.lines.size == 0

  Scoresheet { targets, gains: targets.map(_ => 0), evidence: List.filled(markers, Evidence {}) }
}

pub fn Scoresheet.add_line(edit self, before: [Int], after: [Int], coverage: Amount) {
  claim @targets == old @targets and @lines == old @lines + [LineReads { before, after }]

  // A target that rose has its whole score, and so has every other marker.
  claim every marker, so_far in @evidence {
    if gain(@lines, marker) > 0 or not @targets.has(marker) {
      @scores.at(@scores.most())[marker] == so_far.score()
    }
  }

  @lines = proof_only(@lines + [LineReads { before, after }])
  for marker, edit so_far in @evidence { so_far.add(before[marker], after[marker], coverage) }

  var scores = @evidence.map(so_far => so_far.score())
  for at, target in @targets {
    @gains[at] += after[target] - before[target]
    if @gains[at] <= 0 { scores[target] = 0 }
  }

  @scores.push(scores)
}

pub fn Scoresheet.into_scores(take self) -> ByReplicates<List<Score>> { take @scores }

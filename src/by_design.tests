import ./samples { small_study }

test "each design has its own value, and designs go by generations and then coverage" {
  study = Study { ..small_study(), generations: [3, 8], coverages: [10, 20, 30] }
  names = ByDesign
    .filled_by(study, design => (study.generations[design.stage], study.coverages[design.depth]))
    .map(((generations, reads)) => "{generations}:{reads}")
  expect study.designs().map(design => names.at(design)).join(" ")
    == "3:10 3:20 3:30 8:10 8:20 8:30"
}

// Mistakes in the options and the files, and plans that can't be made.
import server/scenarios
import ./tool { one_design, refusal, with_tool }

test "a mistake in the options is refused" with scenarios {
  files = "founders rates --favor gene=0.1"
  sized = "{files} --population 9 --generations 2"
  with_tool(() => {
    expect refusal("founders rates --population 9 --generations 2")
      == "drift: --favor is needed (see --help)"
    expect refusal("{files} --generations 2") == "drift: --population is needed (see --help)"
    expect refusal("{files} --population 9") == "drift: --generations is needed (see --help)"
    expect refusal("{files} --population 1,9 --generations 2")
      == "drift: --population has to be at least 2, for both sexes (see --help)"
    for sizes in ["1,000", "0", "9,", "1000000001"] {
      expect refusal("{files} --population {sizes} --generations 2")
        == "drift: --population must be whole numbers from 1 to 1000000000, with commas between them (see --help)"
      expect refusal("{sized} --coverage {sizes}")
        == "drift: --coverage must be whole numbers from 1 to 1000000000, with commas between them (see --help)"
    }

    expect refusal("{sized} --replicates 0")
      == "drift: --replicates must be 1 to 1000000000 (see --help)"
    expect refusal("{sized} --power 80")
      == "drift: --power: has to be above 0 and below 1 (see --help)"
    expect refusal("{sized} --neutral-trials 18")
      == "drift: --neutral-trials has to be at least 19 for so few false alarms"
    expect refusal("{sized} --false-alarms 0.002")
      == "drift: --neutral-trials has to be at least 499 for so few false alarms"
    expect refusal("{sized} --favor near") == "drift: --favor takes MARKER=S (see --help)"
    expect refusal("{sized} --favor x=1") == "drift: --favor: x: there's no such marker"
  })
}

test "a mistake in a file is refused, with the file's name" with scenarios {
  options = "--favor gene=0.1 --population 9 --generations 2"
  with_tool(() => {
    expect refusal("x rates {options}") == "drift: x: no such file or folder"
    expect refusal("rates founders {options}")
      == "drift: rates: the columns have to be marker, chromosome, position and then one for each founder"
    expect refusal("founders founders {options}")
      == "drift: founders: the columns have to be chromosome, start and cm_per_mb"
  })
}

test "a bad price is refused" with scenarios {
  option = each("--fly-cost", "--pool-cost", "--read-cost")
  with_tool(() => {
    for price in ["-1", "1000000.000001"] {
      expect refusal("{one_design} {option} {price}")
        == "drift: {option}: has to be from 0 to a million (see --help)"
    }

    for price in ["0.0000001", "1,000", "free", "nan"] {
      expect refusal("{one_design} {option} {price}")
        == "drift: {option} has to be a number with at most 6 decimal places (see --help)"
    }
  })
}

test "a bad budget is refused" with scenarios {
  with_tool(() => {
    for budget in ["-0.01", "1000000000000.01"] {
      expect refusal("{one_design} --fly-cost 1 --budget {budget}")
        == "drift: --budget: has to be from 0 to a trillion (see --help)"
    }

    expect refusal("{one_design} --fly-cost 1 --budget 500.001")
      == "drift: --budget has to be a number with at most 2 decimal places (see --help)"
    expect refusal("{one_design} --budget 500")
      == "drift: --budget needs --fly-cost, --pool-cost or --read-cost (see --help)"
  })
}

// Breeding these would never finish, so a refusal shows that it wasn't begun.
const endless = "founders rates --population 1000,2000 --generations 999999999,1000000000"

test "a bad minimum, or one with no price, is refused before any breeding" with scenarios {
  command = "{endless} --favor gene=1"
  with_tool(() => {
    for minimum in ["0", "-1", "1000000001"] {
      expect refusal("{command} --pool-cost 1 --min-replicates {minimum}")
        == "drift: --min-replicates must be 1 to 1000000000 (see --help)"
    }

    for minimum in ["2.5", "1,000", "few"] {
      expect refusal("{command} --pool-cost 1 --min-replicates {minimum}")
        == "drift: --min-replicates has to be an integer (see --help)"
    }

    for minimum in [1, 3] {
      expect refusal("{command} --min-replicates {minimum}")
        == "drift: --min-replicates needs --fly-cost, --pool-cost or --read-cost (see --help)"
    }
  })
}

test "a plan that can't be made is refused before any breeding" with scenarios {
  with_tool(() => {
    expect refusal("{endless} --favor gene=0 --pool-cost 0")
      == "drift: a plan needs a --favor whose advantage is above 0"
    expect refusal("{endless} --favor gene=1 --coverage 9,5 --fly-cost 0.05 --read-cost 0.000001")
      == "drift: 10 replicates of 2000 flies, 1,000,000,000 generations, 9 reads would cost over a trillion"
    expect refusal("{endless} --favor gene=1 --coverage 9,5 --read-cost 1 --budget 9.99")
      == "drift: --budget buys no line of any design: the cheapest costs 10.00"
  })
}

test "a minimum that can't be met is refused before any breeding" with scenarios {
  priced = "{endless} --favor gene=1 --coverage 9,5 --read-cost 1"
  with_tool(() => {
    for tried in [
      "--min-replicates 11",
      "--replicates 2 --min-replicates 3",
      "--min-replicates 1000000000",
    ] {
      expect refusal("{priced} {tried}")
        == "drift: --min-replicates is above --replicates, the most lines that are tried (see --help)"
    }

    for budget in ["9.99", "29.99"] {
      expect refusal("{priced} --min-replicates 3 --budget {budget}")
        == "drift: --budget buys no design with --min-replicates 3: the cheapest costs 30.00"
    }
  })
}

const sixty_flies = "founders rates --favor gene=0.4 --population 60 --generations 10"

test "a later --coverage can make a design too dear" with scenarios {
  with_tool(() => {
    expect refusal(
      "{sixty_flies} --coverage 20 --coverage 1000000000 --replicates 2 --read-cost 1000"
    )
      == "drift: 2 replicates of 60 flies, 10 generations, 1,000,000,000 reads would cost over a trillion"
  })
}

test "a minimum is refused if it's above the replicates, or a cent above the budget"
    with scenarios {
  command = "{sixty_flies} --pool-cost 20 --min-replicates 3"
  with_tool(() => {
    expect refusal("{command} --replicates 2")
      == "drift: --min-replicates is above --replicates, the most lines that are tried (see --help)"
    expect refusal("{command} --replicates 4 --budget 119.99")
      == "drift: --budget buys no design with --min-replicates 3: the cheapest costs 120.00"
  })
}

import ./costs { Cost }
import ./printed { csv_rows }
import ./samples { made_up_advice, made_up_comparison, made_up_results }

test "the whole table, worked out by hand" {
  var written = List<u8>()
  write_csv(made_up_results(), bytes => written.extend(bytes))
  expect written.utf8_lossy() == """
    population,generations,replicates,threshold,marker,chromosome,position,role,neighbor,neighbor_cm,flagged,flagged_in_controls,start,end,fixed,lost,lost_in_controls,coverage,cost,plan
    5,8,1,12.50,m0,2,1,favored,,,0.5000,0.0000,0.2500,0.9000,0.6000,0.0500,0.4000,30,,
    5,8,1,12.50,m1,2,2,linked,m0,0.5000,0.4000,0.0000,0.2600,0.8500,0.4500,0.1000,0.3500,30,,
    5,8,1,12.50,m2,3,3,unlinked,,,0.0000,0.0000,0.5000,0.4900,0.2000,0.1500,0.1000,30,,
    5,8,1,12.50,m3,3,4,unlinked,,,0.0000,0.0000,0.0000,0.0000,0.0000,1.0000,1.0000,30,,
    5,8,2,14.25,m0,2,1,favored,,,0.9000,0.0000,0.2500,0.9000,0.6000,0.0500,0.4000,30,,
    5,8,2,14.25,m1,2,2,linked,m0,0.5000,0.7000,0.1000,0.2600,0.8500,0.4500,0.1000,0.3500,30,,
    5,8,2,14.25,m2,3,3,unlinked,,,0.2000,0.1000,0.5000,0.4900,0.2000,0.1500,0.1000,30,,
    5,8,2,14.25,m3,3,4,unlinked,,,0.0000,0.0000,0.0000,0.0000,0.0000,1.0000,1.0000,30,,

    """
}

test "each design has its own rows, and each linked marker its own neighbor" {
  var written = List<u8>()
  write_csv(made_up_comparison(), bytes => written.extend(bytes))
  lines = written.utf8_lossy().lines().map(line => copy line)
  expect lines.size == 1 + 2 * 2 * 5
  expect lines[1]
    == "5,8,1,12.50,m0,2,1,linked,m1,1.5000,0.1000,0.0000,0.4500,0.6500,0.1000,0.0500,0.1500,100,,"
  expect lines[16..].join("\n") == """
    10,20,2,10.05,m0,2,1,linked,m1,1.5000,0.3000,0.0000,0.4900,0.7000,0.1500,0.0000,0.0500,100,,
    10,20,2,10.05,m1,2,2,favored,,,0.8000,0.0000,0.2600,0.8500,0.4500,0.0500,0.3000,100,,
    10,20,2,10.05,m2,3,3,linked,m3,4.0000,0.9000,0.2000,0.5100,0.9000,0.4000,0.0000,0.1000,100,,
    10,20,2,10.05,m3,3,4,favored,,,1.0000,0.1000,0.4800,0.9500,0.7000,0.0000,0.1500,100,,
    10,20,2,10.05,m4,4,5,unlinked,,,0.0000,0.1000,0.5000,0.5200,0.0500,0.1000,0.0000,100,,
    """
}

test "with prices, each row has its own cost, and only the chosen ones are marked" {
  (budget, marks) = each(
    (Cost(212.01), ["26.01,", "52.01,", "106.01,", "212.01,plan"]),
    // The middle two each detect their weaker target 5 times, so the cheaper is the nearest.
    (212, ["26.01,", "52.01,nearest", "106.01,", "212.01,"]),
  )
  var written = List<u8>()
  write_csv(made_up_advice(budget), bytes => written.extend(bytes))
  ends = csv_rows(written.utf8_lossy()).map(row => "{row.text("cost")},{row.text("plan")}")
  expect ends == marks.flat_map(mark => List.filled(5, copy mark))
}

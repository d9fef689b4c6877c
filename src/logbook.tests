import json
import server/scenarios { CommandResult }
import ./main { run_on }
import ./samples

test "each year's figures are under their own headings" {
  first = Year<F32, Tons> {
    spawners: 1000.0,
    surveyed: 1200.0,
    limit: 300,
    quotas: [200, 100],
    catches: [190, 80],
    ending_share: 0.375,
  }

  second = Year { ..first, spawners: 750.0, surveyed: 610.0, catches: [70, 0], ending_share: 0.25 }
  expect write(samples.herring().countries[..2], [first, second]) == """
    Year  Spawners  Survey  Limit  Norland quota  caught  Vestmark quota  caught  Stock left
       1      1000    1200    300            200     190             100      80       37.5%
       2       750     610    300            200      70             100       0       25.0%

    """
}

test "one future can be followed year by year" with scenarios {
  greedy = """
    Greedy, in future 3
    Year  Spawners  Survey  Limit  East quota  caught  West quota  caught  Stock left
       1      1001    1001   1500         900     540         600     360       19.0%

    Timid, in future 3
    """
  expect run_on(samples.pond_text(), "--follow 3").stdout.starts_with(greedy)
  expect run_on(samples.pond_text(), "--follow 172") == CommandResult {
    exit_code: 2,
    stderr: "fishstock: --follow must be 1 to 171 for this treaty\n",
  }

  expect run_on(samples.pond_text(), "--follow 0").exit_code == 2
}

test "a future past the treaty's last can't be followed" with scenarios {
  draft = samples.only(samples.herring_for(years: 5, futures: 200), ["Status quo"])
  expect run_on(json.encode(draft), "--follow 201") == CommandResult {
    exit_code: 2,
    stderr: "fishstock: --follow must be 1 to 200 for this treaty\n",
  }
}

// The record of one future, year by year, so that a delegate can check the arithmetic.
import unicode { Align }
import ./treaty { Country }
import ./units { Tons }

// What happened in one year. The amounts are rows here, and single numbers in the plain run.
pub data Year<Amount, WholeTons> {
  spawners: Amount,  // the true spawning stock as the year began
  surveyed: Amount,
  limit: WholeTons,
  quotas: List<WholeTons>,   // for each country
  catches: List<WholeTons>,  // for each country
  ending_share: Amount,      // the spawning stock as the year ended, as a share of the unfished one
}

pub fn write(countries: [Country], years: [Year<F32, Tons>]) -> Text {
  var headings: List<Text> = ["Year", "Spawners", "Survey", "Limit"]
  for country in countries { headings.append(["{country.name} quota", "caught"]) }
  headings.push("Stock left")

  var rows: List<List<Text>> = [headings]
  for index, year in years {
    var cells: List<Text> = [
      "{index + 1}",
      year.spawners.to_fixed(0),
      year.surveyed.to_fixed(0),
      "{year.limit}",
    ]
    for country, quota in year.quotas { cells.append(["{quota}", "{year.catches[country]}"]) }
    cells.push("{(year.ending_share * 100.0).to_fixed(1)}%")
    rows.push(cells)
  }

  unicode.format_table(rows, List.filled(headings.size, Align.right))
}

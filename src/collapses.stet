// Watches a block of futures for collapses, as their years go by.
import ./lanes { Row, row, width }
import ./simulation { Entry }
import ./treaty { Terms }
import ./units { Percent }

// A lane is marked with 1 once its future has collapsed, and stays so if the stock recovers.
pub type Collapses { marks: [u32; width] }

pub fn Collapses.new() -> Collapses { Collapses { marks: [0; width] } }

pub inline fn Collapses.add_year(edit self, year: Int, ending_share: Row, terms: Terms) {
  level = units.fraction(terms.collapse_percent_in(year))
  @marks = row(k => if ending_share[k] < level { 1 } else { @marks[k] })
}

// Counts those in the first `used` lanes.
pub inline fn Collapses.count(self, used: Size) -> Size { lanes.count(used, k => @marks[k] != 0) }

pub spec fn Collapses.are_those_in(self, history: [Entry], terms: Terms) -> Bool {
  every k in 0..width { (@marks[k] != 0) == has_collapsed(history, k, terms) }
}

// A future has collapsed if it ends any year below that year's level.
pub spec fn has_collapsed(history: [Entry], k: Int, terms: Terms) -> Bool {
  0 <= k < width and any index, entry in history {
    entry.year.ending_share[k] < F32(collapse_level(index + 1, terms).units) / 10_000.0
  }
}

spec fn collapse_level(year: Int, terms: Terms) -> Percent {
  if terms.rebuilding is some(plan) and year < plan.by_year and plan.floor_percent is some(floor) {
    floor
  } else {
    terms.collapse_below_percent
  }
}

// Finds an exact percentile of many catches, while keeping only a few of them.
//
// The futures come in a random order, so those seen so far show about where the percentile will
// be. Catches outside that window are only counted, and the window narrows as more are seen. With
// very bad luck the percentile ends up outside it, and then there's no answer, never a wrong one.
import masks
import sorted/numbers
import ./lanes { TonsRow }
import ./treaty { FutureCount }
import ./units { Tons }

// How far the window reaches to each side of the expected rank, in standard deviations.
pub type Margin = F64 where it >= 0.0

// `rank` counts from 0, among all `total` catches in rising order.
pub data Target { rank: Size, total: FutureCount, margin: Margin } where rank < total

pub type Sieve {
  target: Target,
  low: Tons = 0,
  high: Tons = units.max_tons,
  seen: Size = 0,
  below: Size = 0,

  // The ends are counted, since under a fixed limit nearly all the catches may be equal.
  at_low: Size = 0,
  between: List<u32> = [],
  at_high: Size = 0,
}

pub fn Sieve.new(target: Target) -> Sieve { Sieve { target } }

// Returns an empty sieve with the same window, for another core to fill and this one to merge.
pub fn Sieve.branch(self) -> Sieve { Sieve { target: @target, low: @low, high: @high } }

// `used` has a bit for each lane to add.
pub inline fn Sieve.add_row(edit self, tons: TonsRow, used: u64) {
  below = used & masks.bitmask_x64(k => tons[k] < @low)
  at_low = used & masks.bitmask_x64(k => tons[k] == @low)
  above_low = used & ~below & ~at_low
  @seen += used.count_ones()
  @below += below.count_ones()
  @at_low += at_low.count_ones()
  @at_high += (above_low & masks.bitmask_x64(k => tons[k] == @high)).count_ones()

  var inside = above_low & masks.bitmask_x64(k => tons[k] < @high)
  while inside != 0 {
    @between.push(tons[masks.first_set_bit(inside)])
    inside = masks.clear_first_set_bit(inside)
  }
}

pub fn Sieve.merge(edit self, branch: Sieve) {
  require branch.low <= @low, @high <= branch.high

  // The most are kept halfway through. Growing to that by doubling would take twice the memory.
  if @between.is_empty() and not branch.between.is_empty() {
    @between.reserve_exact(@target.reach(@target.total / 2) * 11 / 4)
  }

  @seen += branch.seen
  @below += branch.below
  @add(branch.low, branch.at_low)
  for tons in branch.between { @add(tons, 1) }
  @add(branch.high, branch.at_high)

  // Narrowing takes a sort, so it waits until it can drop about a fifth of the catches.
  if @between.size > @target.reach(@seen) * 5 / 2 { @narrow() }
}

// Returns none if the window has missed it.
pub fn Sieve.percentile(edit self) -> Tons? {
  require @seen == @target.total

  numbers.sort_u32s(edit @between)
  @at_rank(@target.rank)
}

fn Sieve.add(edit self, tons: u32, copies: Size) {
  if tons < @low {
    @below += copies
  } else if tons == @low {
    @at_low += copies
  } else if tons < @high {
    @between.grow_by(copies, tons)
  } else if tons == @high {
    @at_high += copies
  }
}

// Returns the margin in ranks. The number of catches so far that will end up under the percentile
// has a hypergeometric distribution. The added 1 allows for its skew while there are few.
fn Target.reach(self, seen: Size) -> Int {
  share = F64(@rank) / F64(@total)
  unseen = 1.0 - F64(seen) / F64(@total)
  deviation = (F64(seen) * share * (1.0 - share) * unseen).sqrt()
  (@margin * (deviation + 1.0)).to_int_clamped(0, @total)
}

fn Sieve.narrow(edit self) {
  numbers.sort_u32s(edit @between)
  expected = @seen * @target.rank / @target.total
  reach = @target.reach(@seen)
  low = @at_rank(expected - reach) else @low
  high = @at_rank(expected + reach) else @high

  ends = [(@low, replace(edit @at_low, 0)), (@high, replace(edit @at_high, 0))]
  (@low, @high) = (low, high)
  for (tons, copies) in ends { @add(tons, copies) }
  for i in 0..@between.size {
    if not (low < @between[i] < high) { @add(@between[i], 1) }
  }

  @between.retain(tons => low < tons < high)
}

// `between` has to be sorted.
fn Sieve.at_rank(self, rank: Int) -> Tons? {
  place = rank - @below - @at_low
  if rank < @below or place >= @between.size + @at_high { return none }
  if place < 0 { @low } else if place < @between.size { Tons(@between[place]) } else { @high }
}

import random
import sim

// Adds the catches a few at a time, and takes each branch before the last one has been merged.
fn sift(catches: [Tons], rank: Size, margin: Margin, at_a_time: Size = 5) -> Sieve {
  var whole = Sieve(Target { rank, total: catches.size, margin })
  var next = whole.branch()
  for few in catches.chunks(at_a_time) {
    var branch = replace(edit next, whole.branch()), tons = lanes.no_tons
    tons[..few.size].copy_from(few)
    branch.add_row(tons, masks.bitmask_x64(k => k < few.size))
    whole.merge(branch)
  }

  whole
}

fn random_catches(count: Size, kinds: Size, seed: Int) -> List<Tons> {
  var source = random.new(seed)
  List.filled_by(count, _ => Tons(u32(source.below(kinds))))
}

test "in any order, an answer is the one that sorting gives" (catches: List<Tons>) {
  if catches.is_empty() { return }
  rank = Sim.below(catches.size)
  var sifted = sift(catches, rank, sim.one_of([0.0, 1.0, 5.0]))
  if sifted.percentile() is some(tons) { expect tons == catches.sorted()[rank] }
}

test "an endless margin never misses" (catches: List<Tons>) {
  if catches.is_empty() { return }
  rank = Sim.below(catches.size)
  var sifted = sift(catches, rank, F64.infinity())
  expect sifted.percentile() == catches.sorted()[rank]
}

test "catches in a random order give an answer, and few are kept, with ties or without" {
  catches = random_catches(20_000, kinds: each(1, 2, 10, 300, units.max_tons), seed: each(1, 2))
  rank = each(1999, 18_000)
  var sifted = sift(catches, rank, 5.0, at_a_time: lanes.width)
  expect sifted.between.size < 300
  expect sifted.percentile() == catches.sorted()[rank]
}

test "catches in a rising or falling order are missed" {
  rising = List.filled_by(1000, n => Tons(u32(n)))
  var sifted = sift(each(rising, rising.reversed()), 500, 1.0)
  expect sifted.percentile() is none
}

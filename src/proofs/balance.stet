// Adds up what's taken in two orders, by age and by fleet. In whole grams the two sums are equal.
part of season_model

spec fn Season.taken_by(self, fleet: Int, ages: Int) -> Int {
  if ages <= 0 { 0 } else { @taken_by(fleet, ages - 1) + grams(@taken(fleet, ages - 1)) }
}

proof fn subtraction_in_grams(taken: F32, there: F32, tons: F32) {
  require 0.0 <= taken <= there <= tons <= 1e10

  claim grams(there - taken) + grams(taken) <= grams(there) + grams(tons) / 16_000_000 + 3
}

proof fn addition_in_grams(caught: F32, taken: F32, age: Int) {
  require 0 <= age < 100, 0.0 <= caught, F64(caught) <= F64(age) * 2e10, 0.0 <= taken <= 1e10

  claim 0.0 <= caught + taken and F64(caught + taken) <= F64(age + 1) * 2e10
  claim grams(caught + taken) * 9_999_999 <= (grams(caught) + grams(taken) + 3) * 10_000_000

  prove caught <= 2.1e12
}

proof fn whole_tons_in_grams(caught: F32, ages: Int) {
  require 0 <= ages <= 100, 0.0 <= caught, F64(caught) <= F64(ages) * 2e10

  claim caught.to_int_clamped(0, units.max_tons) * 1_000_000 <= grams(caught) + 2
}

proof fn taken_fish_leave_the_sea(s: Season, fleet: Int, ages: Int) {
  require s.can_be_weighed(), fleet >= 0, ages >= 0

  claim s.grams_left(ages, fleet + 1) + s.taken_by(fleet, ages)
    <= s.grams_left(ages, fleet) + s.grams_left(ages, 0) / 16_000_000 + 3 * ages

  if ages == 0 { return }
  age = ages - 1
  taken_fish_leave_the_sea(s, fleet, age)
  takes_only_what_is_there(s, fleet, age)
  subtraction_in_grams(s.taken(fleet, age), s.left(age, fleet), s.tons(age))
}

proof fn catch_is_what_was_taken(s: Season, fleet: Int, ages: Int) {
  require s.can_be_weighed(), fleet >= 0, 0 <= ages <= 100

  spec caught = s.caught(fleet, ages)
  claim 0.0 <= caught and F64(caught) <= F64(ages) * 2e10
  claim grams(caught) * (10_000_000 - ages) <= (s.taken_by(fleet, ages) + 3 * ages) * 10_000_000

  if ages == 0 { return }
  age = ages - 1
  catch_is_what_was_taken(s, fleet, age)
  takes_only_what_is_there(s, fleet, age)
  (before, taken) = (s.caught(fleet, age), s.taken(fleet, age))
  addition_in_grams(before, taken, age)
}

proof fn first_fleets_balance(s: Season, fleets: Int) {
  require s.can_be_weighed(), fleets >= 0

  spec ages = s.sea.size
  claim range_list(0, fleets).sum(fleet => s.landed(fleet)) * 999_990 + s.grams_left(ages, fleets)
    <= s.grams_left(ages, 0) + fleets * (s.grams_left(ages, 0) / 16_000_000 + 1000)

  if fleets == 0 { return }
  first_fleets_balance(s, fleets - 1)
  taken_fish_leave_the_sea(s, fleets - 1, s.sea.size)
  landing_was_taken(s, fleets - 1)
}

proof fn landing_was_taken(s: Season, fleet: Int) {
  require s.can_be_weighed(), fleet >= 0

  claim s.landed(fleet) * 999_990 <= s.taken_by(fleet, s.sea.size) + 400

  catch_is_what_was_taken(s, fleet, s.sea.size)
  whole_tons_in_grams(s.caught(fleet, s.sea.size), s.sea.size)
}

// Follows the floats' rounding through a rate's limit.
part of rules

proof fn ramp_is_a_fraction(closed: F32, estimate: F32, full: F32) {
  require 0.0 <= closed <= estimate < full <= 2e9

  claim 0.0 <= (estimate - closed) / (full - closed) <= 1.0

  prove 0.0 <= estimate - closed <= full - closed <= 3e9
  prove full - closed > 0.0
}

proof fn rounds_to_nearest_ton(estimate: F32, points: Int, part: F32) {
  require 0.0 <= estimate <= 1e30, 0 <= points <= 10_000, 0.0 <= part <= 1.0

  spec agreed = min(F64(estimate) * F64(points) / 10_000.0, 1e9)
  spec tons = estimate * (F32(points) / 10_000.0) * part
  spec wanted = F64(tons.round_half_even().to_int_clamped(0, units.max_tons))
  claim wanted <= agreed * 1.000001 + 0.501
  claim if part == 1.0 { wanted >= agreed * 0.999999 - 1.501 }
}

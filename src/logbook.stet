// What happened in one year. The amounts are rows here, and single numbers in the plain run.
pub data Year<Amount, WholeTons> {
  spawners: Amount,  // the true spawning stock as the year began
  surveyed: Amount,
  limit: WholeTons,
  quotas: List<WholeTons>,   // for each country
  catches: List<WholeTons>,  // for each country
  spawners_after: Amount,
}

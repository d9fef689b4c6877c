// What happened in one year. The amounts are rows here, and single numbers in the plain run.
pub data Year<Amount, WholeTons> {
  spawners: Amount,  // the true spawning stock as the year began
  surveyed: Amount,
  limit: WholeTons,
  quotas: List<WholeTons>,   // for each country
  catches: List<WholeTons>,  // for each country
  ending_share: Amount,      // the spawning stock as the year ended, as a share of the unfished one
}

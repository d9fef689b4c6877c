{
  "terms": { "years": 1, "futures": 171, "collapse_below_percent": 20, "max_risk_percent": 5 },
  "stock": {
    "name": "Pond carp",
    "unfished_tons": { "low": 1001, "high": 1001 },
    "starting_percent": { "low": 100, "high": 100 },
    "natural_death_percent": { "low": 10, "high": 10 },
    "growth_rate": { "low": 1, "high": 1 },
    "steepness": { "low": 0.7, "high": 0.7 },
    "oldest_age": 1,
    "first_spawning_age": 1,
    "full_spawning_age": 1,
    "spawning_noise": 0
  },
  "survey": { "noise": 0 },
  "countries": [
    {
      "name": "East", "share_percent": 60, "lean_below_tons": 100,
      "fleets": [{ "name": "nets", "ages": { "low": 1, "high": 1 } }]
    },
    {
      "name": "West", "share_percent": 40, "lean_below_tons": 40,
      "fleets": [{ "name": "rods", "ages": { "low": 1, "high": 1 } }]
    }
  ],
  "proposals": [
    { "name": "Greedy", "rule": { "kind": "fixed", "tons": 1500 } },
    { "name": "Timid", "rule": { "kind": "fixed", "tons": 101 } },
    { "name": "A fifth", "rule": { "kind": "rate", "percent": 20 } },
    {
      "name": "Westward", "rule": { "kind": "rate", "percent": 15, "max_change_percent": 10 },
      "share_percents": { "West": 60, "East": 40 }
    }
  ]
}

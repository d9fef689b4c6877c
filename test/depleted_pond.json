{
  "terms": {
    "years": 12, "futures": 171, "collapse_below_percent": 20, "max_risk_percent": 5,
    "rebuilding": { "target_percent": 30, "by_year": 5, "min_chance_percent": 95, "floor_percent": 10 }
  },
  "stock": {
    "name": "Pond carp",
    "unfished_tons": { "low": 10000, "high": 10000 },
    "starting_percent": { "low": 12, "high": 12 },
    "natural_death_percent": { "low": 10, "high": 10 },
    "growth_rate": { "low": 1, "high": 1 },
    "steepness": { "low": 0.7, "high": 0.7 },
    "oldest_age": 1,
    "first_spawning_age": 1,
    "full_spawning_age": 1,
    "spawning_noise": 0
  },
  "survey": { "noise": 0 },
  "countries": [
    {
      "name": "East", "share_percent": 60, "lean_below_tons": 0,
      "fleets": [{ "name": "nets", "ages": { "low": 1, "high": 1 } }]
    },
    {
      "name": "West", "share_percent": 40, "lean_below_tons": 0,
      "fleets": [{ "name": "rods", "ages": { "low": 1, "high": 1 } }]
    }
  ],
  "proposals": [
    { "name": "Token", "rule": { "kind": "fixed", "tons": 100 } },
    { "name": "Modest", "rule": { "kind": "fixed", "tons": 300 } },
    { "name": "Bold", "rule": { "kind": "fixed", "tons": 350 } },
    { "name": "A twentieth", "rule": { "kind": "rate", "percent": 5 } },
    { "name": "Pulse", "rule": { "kind": "rate", "percent": 40, "closed_below_tons": 3000 } },
    { "name": "Wait", "rule": { "kind": "rate", "percent": 12, "closed_below_tons": 3000 } }
  ]
}

{
  "terms": {
    "years": 40,
    "futures": 10000,
    "seed": 2027,
    "collapse_below_percent": 15,
    "max_risk_percent": 5
  },
  "stock": {
    "name": "Northern Shelf herring",
    "unfished_tons": { "low": 3600000, "high": 4400000 },
    "starting_percent": { "low": 40, "high": 55 },
    "natural_death_percent": { "low": 16, "high": 22 },
    "growth_rate": { "low": 0.3, "high": 0.4 },
    "steepness": { "low": 0.6, "high": 0.85 },
    "oldest_age": 12,
    "first_spawning_age": 3,
    "full_spawning_age": 5,
    "spawning_noise": 0.5,
    "spawning_persistence": 0.3
  },
  "survey": { "noise": 0.2, "bias": { "low": 0.9, "high": 1.1 } },
  "countries": [
    {
      "name": "Norland",
      "share_percent": 45,
      "lean_below_tons": 80000,
      "fleets": [
        { "name": "purse seiners", "share_percent": 70, "ages": { "low": 4, "high": 12 }, "other_ages_percent": 5 },
        { "name": "coastal boats", "share_percent": 30, "ages": { "low": 2, "high": 5 } }
      ]
    },
    {
      "name": "Vestmark",
      "share_percent": 37.5,
      "lean_below_tons": 60000,
      "fleets": [
        { "name": "trawlers", "ages": { "low": 3, "high": 9 }, "other_ages_percent": 20 }
      ]
    },
    {
      "name": "Skerry Isles",
      "share_percent": 17.5,
      "lean_below_tons": 34000,
      "fleets": [
        { "name": "gillnetters", "ages": { "low": 6, "high": 12 } }
      ]
    }
  ],
  "proposals": [
    {
      "name": "Sliding scale",
      "rule": { "kind": "rate", "percent": 20, "closed_below_tons": 500000, "full_above_tons": 1400000 }
    },
    {
      "name": "Island deal",
      "rule": { "kind": "rate", "percent": 20, "closed_below_tons": 500000, "full_above_tons": 1400000 },
      "share_percents": { "Norland": 43.5, "Vestmark": 36.5, "Skerry Isles": 20 }
    },
    {
      "name": "Island base",
      "rule": { "kind": "rate", "percent": 20, "closed_below_tons": 500000, "full_above_tons": 1400000 },
      "base_tons": { "Skerry Isles": 20000 }
    }
  ]
}

{
  "terms": {
    "years": 50,
    "futures": 500000,
    "seed": 2027,
    "collapse_below_percent": 15,
    "max_risk_percent": 5
  },
  "stock": {
    "name": "Northern Shelf herring",
    "unfished_tons": { "low": 3600000, "high": 4400000 },
    "starting_percent": { "low": 40, "high": 55 },
    "natural_death_percent": { "low": 16, "high": 22 },
    "growth_rate": { "low": 0.3, "high": 0.4 },
    "steepness": { "low": 0.6, "high": 0.85 },
    "oldest_age": 20,
    "first_spawning_age": 3,
    "full_spawning_age": 5,
    "spawning_noise": 0.5,
    "spawning_persistence": 0.3
  },
  "survey": { "noise": 0.2, "bias": { "low": 0.9, "high": 1.1 } },
  "countries": [
    {
      "name": "Norland", "share_percent": 30, "lean_below_tons": 55000,
      "fleets": [
        { "name": "purse seiners", "share_percent": 70, "ages": { "low": 4, "high": 20 }, "other_ages_percent": 5 },
        { "name": "coastal boats", "share_percent": 30, "ages": { "low": 2, "high": 5 } }
      ]
    },
    {
      "name": "Vestmark", "share_percent": 22.5, "lean_below_tons": 40000,
      "fleets": [
        { "name": "trawlers", "share_percent": 60, "ages": { "low": 3, "high": 9 }, "other_ages_percent": 20 },
        { "name": "drifters", "share_percent": 40, "ages": { "low": 5, "high": 14 } }
      ]
    },
    {
      "name": "Skerry Isles", "share_percent": 17.5, "lean_below_tons": 34000,
      "fleets": [
        { "name": "gillnetters", "share_percent": 55, "ages": { "low": 6, "high": 20 } },
        { "name": "ring netters", "share_percent": 45, "ages": { "low": 3, "high": 7 }, "other_ages_percent": 10 }
      ]
    },
    {
      "name": "Eastfirth", "share_percent": 14, "lean_below_tons": 25000,
      "fleets": [
        { "name": "freezer trawlers", "share_percent": 80, "ages": { "low": 4, "high": 12 }, "other_ages_percent": 15 },
        { "name": "trap netters", "share_percent": 20, "ages": { "low": 1, "high": 4 } }
      ]
    },
    {
      "name": "Sudholm", "share_percent": 10, "lean_below_tons": 18000,
      "fleets": [
        { "name": "pair trawlers", "share_percent": 65, "ages": { "low": 5, "high": 16 }, "other_ages_percent": 5 },
        { "name": "beach seiners", "share_percent": 35, "ages": { "low": 2, "high": 6 }, "other_ages_percent": 2 }
      ]
    },
    {
      "name": "Far Banks", "share_percent": 6, "lean_below_tons": 10000,
      "fleets": [
        { "name": "factory ships", "share_percent": 50, "ages": { "low": 8, "high": 20 }, "other_ages_percent": 10 },
        { "name": "jiggers", "share_percent": 50, "ages": { "low": 7, "high": 11 } }
      ]
    }
  ],
  "proposals": [
    { "name": "Fixed 140k", "rule": { "kind": "fixed", "tons": 140000 } },
    { "name": "Fixed 190k", "rule": { "kind": "fixed", "tons": 190000 } },
    { "name": "Fixed 250k", "rule": { "kind": "fixed", "tons": 250000 } },
    { "name": "Fixed 380k", "rule": { "kind": "fixed", "tons": 380000 } },
    { "name": "Rate 8", "rule": { "kind": "rate", "percent": 8 } },
    {
      "name": "Rate 9",
      "rule": { "kind": "rate", "percent": 9, "closed_below_tons": 500000, "full_above_tons": 1200000, "surveys_averaged": 2 }
    },
    {
      "name": "Rate 10",
      "rule": { "kind": "rate", "percent": 10, "closed_below_tons": 600000, "full_above_tons": 1400000 },
      "share_percents": { "Norland": 28, "Vestmark": 22, "Skerry Isles": 20, "Eastfirth": 14, "Sudholm": 10, "Far Banks": 6 }
    },
    {
      "name": "Rate 11",
      "rule": { "kind": "rate", "percent": 11, "closed_below_tons": 400000, "full_above_tons": 1600000, "surveys_averaged": 3, "max_change_percent": 15, "max_tons": 300000 }
    },
    { "name": "Rate 12", "rule": { "kind": "rate", "percent": 12 } },
    {
      "name": "Rate 12.5",
      "rule": { "kind": "rate", "percent": 12.5, "closed_below_tons": 600000, "full_above_tons": 1200000, "surveys_averaged": 2 }
    },
    {
      "name": "Rate 13",
      "rule": { "kind": "rate", "percent": 13, "closed_below_tons": 400000, "full_above_tons": 1400000 }
    },
    {
      "name": "Rate 14",
      "rule": { "kind": "rate", "percent": 14, "closed_below_tons": 500000, "full_above_tons": 1600000, "surveys_averaged": 3, "max_change_percent": 20, "max_tons": 320000 },
      "share_percents": { "Norland": 30, "Vestmark": 20, "Skerry Isles": 17.5, "Eastfirth": 14, "Sudholm": 11, "Far Banks": 7.5 }
    },
    { "name": "Rate 15", "rule": { "kind": "rate", "percent": 15 } },
    {
      "name": "Rate 16",
      "rule": { "kind": "rate", "percent": 16, "closed_below_tons": 400000, "full_above_tons": 1200000, "surveys_averaged": 2 }
    },
    {
      "name": "Rate 17",
      "rule": { "kind": "rate", "percent": 17, "closed_below_tons": 500000, "full_above_tons": 1400000 }
    },
    {
      "name": "Rate 17.5",
      "rule": { "kind": "rate", "percent": 17.5, "closed_below_tons": 600000, "full_above_tons": 1600000, "surveys_averaged": 3, "max_change_percent": 25, "max_tons": 340000 }
    },
    {
      "name": "Rate 18",
      "rule": { "kind": "rate", "percent": 18 },
      "share_percents": { "Norland": 25, "Vestmark": 22.5, "Skerry Isles": 18.5, "Eastfirth": 16, "Sudholm": 11, "Far Banks": 7 }
    },
    {
      "name": "Rate 19",
      "rule": { "kind": "rate", "percent": 19, "closed_below_tons": 500000, "full_above_tons": 1200000, "surveys_averaged": 2 }
    },
    {
      "name": "Rate 20",
      "rule": { "kind": "rate", "percent": 20, "closed_below_tons": 600000, "full_above_tons": 1400000 }
    },
    {
      "name": "Rate 21",
      "rule": { "kind": "rate", "percent": 21, "closed_below_tons": 400000, "full_above_tons": 1600000, "surveys_averaged": 3, "max_change_percent": 15, "max_tons": 360000 }
    },
    { "name": "Rate 22", "rule": { "kind": "rate", "percent": 22 } },
    {
      "name": "Rate 23",
      "rule": { "kind": "rate", "percent": 23, "closed_below_tons": 600000, "full_above_tons": 1200000, "surveys_averaged": 2 },
      "share_percents": { "Norland": 32, "Vestmark": 24, "Skerry Isles": 16, "Eastfirth": 13, "Sudholm": 9.5, "Far Banks": 5.5 }
    },
    {
      "name": "Rate 24",
      "rule": { "kind": "rate", "percent": 24, "closed_below_tons": 400000, "full_above_tons": 1400000 }
    },
    {
      "name": "Rate 25",
      "rule": { "kind": "rate", "percent": 25, "closed_below_tons": 500000, "full_above_tons": 1600000, "surveys_averaged": 3, "max_change_percent": 20, "max_tons": 380000 }
    }
  ]
}

// Draws all that's uncertain. It's never given a proposal, so they all meet the same futures.
import ./dice { Dice }
import ./lanes { Row, row, width }
import ./treaty { Biology, SurveyError, Terms }
import ./units { fraction }

// One year's luck, as factors on the young that are born and on what the survey finds.
pub data Luck { spawning: Row, survey_error: Row }

// Each lane is one way that the stock might really be, with the years that lie ahead of it.
pub data Futures {
  unfished_tons: Row,
  starting_share: Row,
  natural_death: Row,
  growth_rate: Row,
  steepness: Row,
  years: List<Luck>,
}

pub simd fn draw(
  terms: Terms,
  biology: Biology,
  survey: SurveyError,
  first: Size,
  count: Size = width,
) -> Futures {
  var rolls = Dice(terms.seed, first, count)
  Biology { unfished_tons: unfished, starting_percent: start, natural_death_percent: death, .. } =
    biology
  var futures = Futures {
    unfished_tons: rolls.between(F32(unfished.low), F32(unfished.high)),
    starting_share: rolls.between(fraction(start.low), fraction(start.high)),
    natural_death: rolls.between(fraction(death.low), fraction(death.high)),
    growth_rate: rolls.between(biology.growth_rate.low, biology.growth_rate.high),
    steepness: rolls.between(biology.steepness.low, biology.steepness.high),
    years: [],
  }

  bias = rolls.between(survey.bias.low, survey.bias.high)

  // Good and bad spawning years come in runs. The two weights keep the variance at 1.
  var conditions = lanes.zeros
  for year in 0..terms.years {
    kept: F32 = if year == 0 { 0.0 } else { biology.spawning_persistence }
    fresh = (1.0 - kept * kept).sqrt()
    (change, miscount) = rolls.normal_pair()
    conditions = row(k => kept * conditions[k] + fresh * change[k])
    futures.years.push(Luck {
      spawning: row(k => lognormal(conditions[k], biology.spawning_noise)),
      survey_error: row(k => bias[k] * lognormal(miscount[k], survey.noise)),
    })
  }

  futures
}

// The factor averages 1, so that more noise doesn't mean more fish.
inline fn lognormal(normal: F32, noise: F32) -> F32 { (noise * normal - 0.5 * noise * noise).exp() }

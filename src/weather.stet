// The week's weather and birds: what's expected of each day, and what really comes.
import random
import ./basics { Hour, Swarm, hour_count }

// The air decides how many of the survivors who find a mate go on to found a nest.
pub table Air | nest_percent: Int {
  gusty       | 20
  mild        | 30
  sultry      | 40
}

// The chance that rain sets in at each hour. Once it has, it lasts for the rest of the day.
pub table Sky | rain_percent: Int {
  clear       | 3
  cloudy      | 8
  stormy      | 16
}

// The appetite is never further than this from the forecast's.
pub const appetite_spread = 20

pub type UsualAppetite = Int where 60 <= it <= 140

// What's expected of a day until its morning comes.
pub data Outlook { air: Air, sky: Sky }

// What everyone knows in the morning.
pub data Forecast { air: Air, sky: Sky, appetite: UsualAppetite }

// What nobody knows until the releases are chosen.
pub data Weather { air: Air, rain_from: Hour?, appetite: Swarm }

pub fn Weather.is_raining(self, hour: Hour) -> Bool {
  // It's raining just if the rain set in at this hour or an earlier one.
  claim result == any start in 0..=hour { @rain_from == start }

  @rain_from is some(start) and hour >= start
}

// The chance that ants who are released at this hour get to fly.
pub fn Sky.dry_chance(self, hour: Hour) -> F64 { (1.0 - F64(@rain_percent) / 100.0).powi(hour + 1) }

// The same chance in trillionths. It's exact, so rounding never decides between two equal bets.
pub fn Sky.dry_odds(self, hour: Hour) -> Int {
  (100 - @rain_percent).pow(hour + 1) * Int(100).pow(hour_count - 1 - hour)
}

pub fn draw_outlook(edit rng: random.Rng) -> Outlook {
  Outlook { air: Air.all[rng.below(Air.all.size)], sky: Sky.all[rng.below(Sky.all.size)] }
}

pub fn Outlook.draw_forecast(self, edit rng: random.Rng) -> Forecast {
  Forecast { air: drift(@air, edit rng), sky: @sky, appetite: 10 * rng.between(6, 14) }
}

pub fn Forecast.draw_weather(self, edit rng: random.Rng) -> Weather {
  Weather {
    air: drift(@air, edit rng),
    rain_from: draw_rain(@sky, edit rng),
    appetite: @appetite + rng.between(-appetite_spread, appetite_spread),
  }
}

// One time in four, the air turns out a step better or worse than was expected.
fn drift(air: Air, edit rng: random.Rng) -> Air {
  if rng.below(4) > 0 { return air }

  match air {
    :gusty | :sultry => :mild
    :mild => if rng.below(2) == 0 { :gusty } else { :sultry }
  }
}

fn draw_rain(sky: Sky, edit rng: random.Rng) -> Hour? {
  for hour in 0..hour_count {
    if rng.below(100) < sky.rain_percent { return hour }
  }

  none
}

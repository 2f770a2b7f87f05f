// All of the week's luck. It comes from the seed, so a seed and the player's choices replay a week.
part of game

// Each draw has a stream of its own, so that no choice can change the weather or another's dice.
type Draw = temperaments | outlook | forecast | weather | speaking_order | lots | promise | plan

fn Game.dice(self, draw: Draw, day: Day, colony: Colony = 0) -> random.Rng {
  random.stream(@seed, (Int(draw) * day_count + day) * colony_count + colony)
}

// The four rivals have one temperament each, dealt in secret.
pub fn Game.temperament(self, rival: Colony) -> Temperament {
  require rival != player

  var dealt = copy Temperament.all, rng = @dice(:temperaments, 0)
  rng.shuffle(edit dealt)
  dealt[rival - 1]
}

fn Game.outlook(self, day: Day) -> Outlook {
  var rng = @dice(:outlook, day)
  weather.draw_outlook(edit rng)
}

pub fn Game.days_ahead(self) -> List<Outlook> {
  tomorrow = @ledger.today() + 1
  List.filled_by(day_count - tomorrow, later => @outlook(tomorrow + later))
}

pub fn Game.forecast(self) -> Forecast {
  var rng = @dice(:forecast, @ledger.today())
  @outlook(@ledger.today()).draw_forecast(edit rng)
}

fn Game.weather(self) -> Weather {
  var rng = @dice(:weather, @ledger.today())
  @forecast().draw_weather(edit rng)
}

fn Game.shuffled_colonies(self, draw: Draw) -> [Colony; colony_count] {
  claim every colony in 0..colony_count { result.has(colony) }

  var order = copy colonies, rng = @dice(draw, @ledger.today())
  rng.shuffle(edit order)
  order
}

fn Game.lots(self) -> Lots {
  // No two colonies draw the same lot, so a tie is never left to their seats.
  claim losses.are_distinct(result)

  order = @shuffled_colonies(:lots)
  per_colony(colony => order[colony])
}

// The seed and the day settle the weather and the lots, however the week has gone.
pub proof fn luck_ignores_the_score(one: Game, other: Game) {
  require one.seed == other.seed, one.ledger.days_done == other.ledger.days_done
  require not one.ledger.is_over()
  claim one.weather() == other.weather() and one.lots() == other.lots()
}

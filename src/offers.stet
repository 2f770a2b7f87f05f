// How a rival answers the player's offer of a pact.
part of game

// What the rival says to the player's offer.
pub fn Game.answer(self, words: Words, offer: Pact) -> Answer {
  require pacts.can_ask(words, offer.partner)
  claim never uses Game.weather
  claim never uses Forecast.draw_weather

  // Everyone agrees to its own hour, and just the steady rival tells of a plot.
  claim {
    is_plot = words[offer.partner].promise.hour() != offer.hour
    is_steady = @temperament(offer.partner) is :steady
    match result {
      :agrees(pact) => pact == offer and not (is_plot and is_steady)
      :refuses(rival) => rival == offer.partner and is_plot and not is_steady
      :will_tell(rival) => rival == offer.partner and is_plot and is_steady
    }
  }

  :fly(players_ants, _) = words[player].promise else panic("an offer needs a promised flight")
  view = @view(offer.partner, words, :answer)
  @temperament(offer.partner).answer(view, words[offer.partner].promise, offer, players_ants)
}

// Moving an hour that was kept from either side changes neither who can be asked, nor the answer.
pub proof fn whispers_do_not_sway_answers(
  game: Game,
  offer: Pact,
  side: Colony,
  one: Words,
  other: Words,
) {
  require not game.ledger.is_over(), side == player or side == offer.partner
  require one[side].promise == other[side].promise
  require every speaker in 0..colony_count {
    one[speaker].heard_by(side) == other[speaker].heard_by(side)
      and one[speaker].hidden_from == other[speaker].hidden_from
  }

  claim pacts.can_ask(one, offer.partner) == pacts.can_ask(other, offer.partner)
  claim if pacts.can_ask(one, offer.partner) {
    if game.answer(one, offer) returns first {
      if game.answer(other, offer) returns second { first == second }
    }
  }

  prove overheard(one, offer.partner, :answer) == overheard(other, offer.partner, :answer)
}

import random
import ./pacts { Pact }
import ./promises { Promise }
import ./trust { Trust }
import ./weather { Forecast, Outlook }

// A sultry morning, with as good a day to come.
fn morning(calls: List<Call>) -> View {
  View {
    me: 1,
    ready: 60,
    forecast: Forecast { air: :sultry, sky: :clear, appetite: 100 },
    days_ahead: [Outlook { air: :sultry, sky: :clear }],
    trust: Trust.new(),
    calls,
  }
}

fn everyone_else(heard: Heard) -> List<Call> {
  [0, 2, 3, 4].map(speaker => Call { speaker, heard })
}

// How many times in 1,000 the colony goes an hour after the 3pm that it promised.
fn betrayals(temperament: Temperament, view: View) -> Int {
  var rng = random.new(1), count = 0
  for _ in 0..1000 {
    if temperament.release(view, :fly(60, 2), edit rng) == [0, 0, 0, 60, 0, 0] { count += 1 }
  }

  count
}

test "it joins its own circle rather than a larger flight of strangers" (
  temperament: Temperament,
  seed: u64,
) {
  var view =
    morning([Call { speaker: 0, heard: :fly(60, 3) }, Call { speaker: 2, heard: :fly(90, 0) }])
  var rng = random.new(seed)
  expect temperament.announce(view, edit rng).hour() == 0

  view.trust.levels[0][1] = 3
  view.trust.levels[1][0] = 3
  expect temperament.announce(view, edit rng).hour() == 3
}

test "it takes an honest colony's word over a liar's" (temperament: Temperament, seed: u64) {
  var view =
    morning([Call { speaker: 0, heard: :fly(150, 0) }, Call { speaker: 2, heard: :fly(50, 4) }])
  view.trust.levels[1][0] = -1
  var rng = random.new(seed)
  expect temperament.announce(view, edit rng).hour() == 4
}

test "it waits out a bad day, but sends everything on the last" (
  temperament: Temperament,
  seed: u64,
) {
  var view = View { ..morning([]), forecast: Forecast { air: :gusty, sky: :clear, appetite: 120 } }
  var rng = random.new(seed)
  expect temperament.announce(view, edit rng) == :stay_home

  view.days_ahead = []
  expect temperament.announce(view, edit rng) is :fly(60, _)
}

test "it doesn't fly alone" (temperament: Temperament, seed: u64) {
  view = morning(everyone_else(:stay_home))
  var rng = random.new(seed)
  expect temperament.announce(view, edit rng) == :stay_home
  expect temperament.release(view, :fly(60, 2), edit rng) == [0; 6]
}

test "it doesn't call off a flight that a whisper may have answered" (
  temperament: Temperament,
  seed: u64,
) {
  var view = morning(everyone_else(:stay_home)), rng = random.new(seed)
  view.calls[0].heard = :whisper(60)
  expect temperament.release(view, :fly(60, 2), edit rng) == [0, 0, 60, 0, 0, 0]
}

test "the sly send friends up early, more so on the last day, and the steady never do" {
  view = morning(everyone_else(:fly(60, 2)))
  last_day = View { ..view, days_ahead: [] }
  expect 350 < betrayals(:sly, view) < 450
  expect 750 < betrayals(:sly, last_day) < 850
  expect betrayals(:steady, last_day) == 0
}

test "the wary pay a liar back" {
  var view = morning(everyone_else(:fly(60, 2)))
  expect betrayals(:wary, view) < 100

  view.trust.levels[1][0] = -1
  expect betrayals(:wary, view) > 600
}

test "nobody betrays a flight that's too small to fill the birds" {
  expect betrayals(each(Temperament.all), morning(everyone_else(:fly(20, 2)))) == 0
}

test "the last to speak doesn't join a flight that the birds would eat whole" (
  temperament: Temperament,
  seed: u64,
) {
  var view = morning(everyone_else(:stay_home)), rng = random.new(seed)
  view.calls[0].heard = :fly(40, 2)
  expect temperament.announce(view, edit rng) == :stay_home
}

// Whether a colony that promised 60 at 3pm agrees to go at this hour, with 60 of the player's.
fn agrees(temperament: Temperament, view: View, hour: Hour) -> Bool {
  temperament.answer(view, :fly(60, 2), Pact { partner: 1, hour }, 60) is :agrees(_)
}

test "every rival agrees to its own hour, even for a hopeless flight with a liar" (
  temperament: Temperament,
) {
  var view = morning([Call { speaker: 0, heard: :fly(60, 5) }])
  view.trust.levels[1][0] = -5
  expect agrees(temperament, view, 2)
}

test "the eager and the sly agree to a plot just when it pays, whatever they think of the player" {
  temperament = each(Temperament.eager, Temperament.sly)
  var view = morning(everyone_else(:fly(60, 2)))
  view.trust.levels[1][0] = each(-5, 5)
  expect hours.filter(hour => agrees(temperament, view, hour)) == [2, 3, 4, 5]

  // The rain makes each later hour worth less.
  view.forecast.sky = :stormy
  expect hours.filter(hour => agrees(temperament, view, hour)) == [2, 3, 4]
}

test "the wary one also has to trust the player at 3, and the steady one tells" {
  var view = morning(everyone_else(:fly(60, 2)))
  plot = Pact { partner: 1, hour: 3 }
  view.trust.levels[0][1] = 5
  view.trust.levels[1][0] = 2
  expect Temperament.wary.answer(view, :fly(60, 2), plot, 60) == :refuses(1)

  view.trust.levels[0][1] = 0
  view.trust.levels[1][0] = 3
  expect agrees(:wary, view, 3) and not agrees(:wary, view, 1)
  expect Temperament.steady.answer(view, :fly(60, 2), plot, 60) == :will_tell(1)
}

test "a rival counts the player's ants at the pact's hour, even if it never heard the player's" {
  var view = morning(everyone_else(:fly(60, 2)))
  view.calls[0].heard = :whisper(60)
  expect agrees(:eager, view, 5)
  expect Temperament.eager.answer(view, :fly(60, 2), Pact { partner: 1, hour: 5 }, 5) == :refuses(1)
}

test "a plot that's worth just as much as the promise is refused" {
  // In a storm, 21 nests at 1pm are worth 25 at 2pm, but a little more by floating-point chances.
  var view = morning(everyone_else(:fly(130, 1)))
  view.calls[0].heard = :whisper(220)
  view.forecast.sky = :stormy
  expect view.expected_nests([0, 80, 0, 0, 0, 0]) == 25.0

  // Beside 220 of the player's ants it would found 21 nests, and beside 240 it would found 22.
  plot = Pact { partner: 1, hour: 0 }
  expect Temperament.eager.answer(view, :fly(80, 1), plot, 220) == :refuses(1)
  expect Temperament.eager.answer(view, :fly(80, 1), plot, 240) == :agrees(plot)
}

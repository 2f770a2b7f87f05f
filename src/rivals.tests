import random
import ./promises { Promise }
import ./trust { Trust }
import ./weather { Forecast, Outlook }

// A sultry morning, with as good a day to come.
fn morning(calls: List<Call>) -> View {
  View {
    me: 1,
    ready: 60,
    forecast: Forecast { air: :sultry, sky: :clear, appetite: 100 },
    days_ahead: [Outlook { air: :sultry, sky: :clear }],
    trust: Trust.new(),
    calls,
  }
}

fn everyone_else(heard: Heard) -> List<Call> {
  [0, 2, 3, 4].map(speaker => Call { speaker, heard })
}

// How many times in 1,000 the colony goes an hour after the 3pm that it promised.
fn betrayals(temperament: Temperament, view: View) -> Int {
  var rng = random.new(1), count = 0
  for _ in 0..1000 {
    if temperament.release(view, :fly(60, 2), edit rng) == [0, 0, 0, 60, 0, 0] { count += 1 }
  }

  count
}

test "it joins its own circle rather than a larger flight of strangers" (
  temperament: Temperament,
  seed: u64,
) {
  var view =
    morning([Call { speaker: 0, heard: :fly(60, 3) }, Call { speaker: 2, heard: :fly(90, 0) }])
  var rng = random.new(seed)
  expect temperament.announce(view, edit rng).hour() == 0

  view.trust.levels[0][1] = 3
  view.trust.levels[1][0] = 3
  expect temperament.announce(view, edit rng).hour() == 3
}

test "it takes an honest colony's word over a liar's" (temperament: Temperament, seed: u64) {
  var view =
    morning([Call { speaker: 0, heard: :fly(150, 0) }, Call { speaker: 2, heard: :fly(50, 4) }])
  view.trust.levels[1][0] = -1
  var rng = random.new(seed)
  expect temperament.announce(view, edit rng).hour() == 4
}

test "it waits out a bad day, but sends everything on the last" (
  temperament: Temperament,
  seed: u64,
) {
  var view = View { ..morning([]), forecast: Forecast { air: :gusty, sky: :clear, appetite: 120 } }
  var rng = random.new(seed)
  expect temperament.announce(view, edit rng) == :stay_home

  view.days_ahead = []
  expect temperament.announce(view, edit rng) is :fly(60, _)
}

test "it doesn't fly alone" (temperament: Temperament, seed: u64) {
  view = morning(everyone_else(:stay_home))
  var rng = random.new(seed)
  expect temperament.announce(view, edit rng) == :stay_home
  expect temperament.release(view, :fly(60, 2), edit rng) == [0; 6]
}

test "it doesn't call off a flight that a whisper may have answered" (
  temperament: Temperament,
  seed: u64,
) {
  var view = morning(everyone_else(:stay_home)), rng = random.new(seed)
  view.calls[0].heard = :whisper(60)
  expect temperament.release(view, :fly(60, 2), edit rng) == [0, 0, 60, 0, 0, 0]
}

test "the sly send friends up early, more so on the last day, and the steady never do" {
  view = morning(everyone_else(:fly(60, 2)))
  last_day = View { ..view, days_ahead: [] }
  expect 350 < betrayals(:sly, view) < 450
  expect 750 < betrayals(:sly, last_day) < 850
  expect betrayals(:steady, last_day) == 0
}

test "the wary pay a liar back" {
  var view = morning(everyone_else(:fly(60, 2)))
  expect betrayals(:wary, view) < 100

  view.trust.levels[1][0] = -1
  expect betrayals(:wary, view) > 600
}

test "nobody betrays a flight that's too small to fill the birds" {
  expect betrayals(each(Temperament.all), morning(everyone_else(:fly(20, 2)))) == 0
}

test "the last to speak doesn't join a flight that the birds would eat whole" (
  temperament: Temperament,
  seed: u64,
) {
  var view = morning(everyone_else(:stay_home)), rng = random.new(seed)
  view.calls[0].heard = :fly(40, 2)
  expect temperament.announce(view, edit rng) == :stay_home
}

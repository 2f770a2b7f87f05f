import ./afternoon
import ./basics { Ants, Plans, colony_count, per_colony }
import ./pacts { Answer, Pact }
import ./page { expect_fits }
import ./promises { Promise, Words }
import ./samples { lots_in_order, spoken }
import ./weather { Weather }

fn evening(
  promises: [Promise; colony_count],
  plans: Plans,
  weather: Weather,
  answer: Answer? = none,
) -> List<Text> {
  words = spoken(promises)
  report = Report {
    words,
    answer,
    plans,
    weather,
    afternoon: afternoon.fly(plans, weather, lots_in_order),
  }

  shown = dusk(report, Trust.new(), Trust.new().after(words, plans, answer))
  shown.lines().map(line => "{line}")
}

test "a day of betrayal and rain" {
  promises: [Promise; 5] = [:fly(60, 1), :fly(60, 1), :fly(60, 1), :fly(50, 2), :stay_home]
  plans: Plans = [
    [0, 0, 60, 0, 0, 0],
    [0, 60, 0, 0, 0, 0],
    [0, 60, 0, 0, 0, 0],
    [0, 0, 50, 0, 0, 0],
    [1, 0, 0, 0, 30, 0],
  ]
  expect evening(promises, plans, Weather { air: :mild, rain_from: 3, appetite: 81 }) == [
    "The air turns out mild, and the birds want 81 ants.",
    "  1pm  1 ant rises. The birds leave none, and want more.",
    "  2pm  120 ants rise. The birds eat 80, and are full.",
    "  3pm  110 ants rise. The birds are too full to move.",
    "  4pm  Rain sets in, and nobody else can fly.",
    "",
    "             Promised  1pm  2pm  3pm  4pm  5pm  6pm  Eaten  Survived  Nests",
    "  You       60 at 2pm    .    .   60    .    .    .      0        60     18",
    "  Wood      60 at 2pm    .   60    .    .    .    .     40        20      6",
    "  Meadow    60 at 2pm    .   60    .    .    .    .     40        20      6",
    "  Fire      50 at 3pm    .    .   50    .    .    .      0        50     15",
    "  Honeypot       home    1    .    .    .   30    .      1         0      0",
    "  The ants released from 4pm on were rained off, and are still waiting.",
    "",
    "You broke your word, and let down Wood and Meadow.",
    "Fire hung back an hour, which annoyed Wood, Meadow and you.",
    "Honeypot broke its word.",
    "You have lost the trust of Wood, Meadow, Fire and Honeypot.",
  ]
}

test "a quiet day" (weather: Weather) {
  expect evening([:stay_home; 5], [[0; 6]; 5], weather) == ["Nobody flies. The birds go hungry."]
}

const washout = Weather { air: :mild, rain_from: 0, appetite: 80 }

test "a kept pact leaves the partner out of the complaint, even if it's rained off" {
  promises: [Promise; 5] = [:fly(60, 1), :fly(60, 1), :stay_home, :stay_home, :stay_home]
  var plans: Plans = [[0; 6]; 5]
  plans[0][2] = 60
  plans[1][1] = 60
  expect evening(promises, plans, washout, Answer.agrees(Pact { partner: 1, hour: 2 }))
      .last_items(3)
    == [
      "You broke your word.",
      "Pact for 3pm: you kept it, and Wood broke it.",
      "You have lost the trust of Meadow, Fire and Honeypot.",
    ]
}

test "a partner that hangs back at the pact's hour annoys only the others" {
  promises: [Promise; 5] = [:fly(60, 1), :fly(60, 1), :fly(60, 2), :stay_home, :stay_home]
  plans: Plans = per_colony(colony => promises[colony].plan())
  expect evening(promises, plans, washout, Answer.agrees(Pact { partner: 2, hour: 2 }))
      .last_items(3)
    == [
      "Meadow hung back an hour, which annoyed Wood.",
      "Pact for 3pm: you broke it, and Meadow kept it.",
      "You have lost the trust of Meadow.",
    ]
}

test "a pact is judged even when nobody flies, but a plot is told only if the player releases ants" {
  promises: [Promise; 5] = [:fly(60, 0), :fly(60, 4), :stay_home, :stay_home, :stay_home]
  var plans: Plans = [[0; 6]; 5]
  expect evening(promises, plans, washout, Answer.agrees(Pact { partner: 1, hour: 4 })) == [
    "Nobody flies. The birds go hungry.",
    "",
    "Pact for 5pm: you broke it, and Wood broke it.",
    "You have lost the trust of Wood.",
  ]
  expect evening(promises, plans, washout, Answer.will_tell(1))
    == ["Nobody flies. The birds go hungry."]

  plans[0][0] = 1
  expect evening(promises, plans, washout, Answer.will_tell(1)).last_items(3) == [
    "You broke your word.",
    "Wood tells everyone of your plot.",
    "You have lost the trust of Wood, Meadow, Fire and Honeypot.",
  ]
}

test "the verdict" {
  expect verdict([0], 70) == "You win, with 70 new nests!"
  expect verdict([3], 1) == "Fire wins, with 1 new nest."
  expect verdict([0, 2], 64) == "The win is shared by Meadow and you, with 64 new nests each."
}

test "any evening fits the screen" (
  words: Words,
  answer: Answer?,
  plans: Plans,
  weather: Weather,
  before: Trust,
  after: Trust,
) {
  flight = afternoon.fly(plans, weather, lots_in_order)
  expect_fits(dusk(Report { words, answer, plans, weather, afternoon: flight }, before, after))
}

test "any verdict fits the screen" (nests: Ants) {
  for members in 1..(1 << colony_count) {
    expect_fits(verdict(colonies.filter(colony => (members >> colony) & 1 == 1), nests))
  }
}

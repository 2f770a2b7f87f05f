# The Day the Ants Fly

This is a game of timing and loose promises, for one person at a terminal. You lead one of five ant
colonies through a week of uncertain weather, and the computer leads the other four. Your winged
ants found nests only if they meet another colony's, but whoever goes up first feeds the birds. So
every colony wants company, and would like that company to go first.

Each morning the colonies promise when they will fly, and then each chooses in secret what it really
does. Your rivals remember who keeps their word, form circles that hide their hour from liars, and
sometimes let their friends go up first. The colony with the most new nests on Sunday night wins.

## Running it

You need the Stet toolchain. Build the game in this folder, and then start it:

    stet build
    tmp/main

Each run is a new week, and ends by telling you its seed. To meet the same weather and rivals again,
give that number back, as in `tmp/main --seed 77`.

## One day

This is the Monday that follows the introduction when you run `tmp/main --seed 77`. You type the two
lines that are marked with `>`, without the mark, and the game prints the rest.

```text
== Monday, day 1 of 7 ========================================================

Forecast: cloudy sky, sultry air (40 nests for 100 ants who mate).
The birds will want 60 to 100 ants.

  Hour            1pm  2pm  3pm  4pm  5pm  6pm
  Chance of rain   8%  15%  22%  28%  34%  39%

  Outlook  Tue     Wed     Thu     Fri     Sat     Sun
  Air      gusty   mild    sultry  sultry  mild    sultry
  Sky      cloudy  stormy  stormy  stormy  stormy  stormy

The colonies meet, and you speak first.

You have 60 ants ready. What do you promise? ("60 at 2" or "home")
> 60 at 1

  You:      "60 of ours fly at 1pm."
  Meadow:   "60 of ours fly at 1pm."
  Wood:     "60 of ours fly at 1pm."
  Honeypot: "60 of ours fly at 1pm."
  Fire:     "60 of ours fly at 1pm."
You may offer a secret pact, such as "ask Wood at 1".

What do you secretly release? ("keep" your word, "20 at 3, rest at 4", "home")
> keep

The air turns out mild, and the birds want 80 ants.
  1pm  180 ants rise. The birds eat 80, and are full.
  2pm  120 ants rise. The birds are too full to move.

             Promised  1pm  2pm  3pm  4pm  5pm  6pm  Eaten  Survived  Nests
  You       60 at 1pm   60    .    .    .    .    .     27        33      9
  Wood      60 at 1pm   60    .    .    .    .    .     27        33      9
  Meadow    60 at 1pm    .   60    .    .    .    .      0        60     18
  Fire      60 at 1pm   60    .    .    .    .    .     26        34     10
  Honeypot  60 at 1pm    .   60    .    .    .    .      0        60     18

Meadow broke its word, and let down Wood, Fire and you.
Honeypot broke its word, and let down Wood, Fire and you.
```

You kept your word, and the birds ate 27 of your ants. Meadow and Honeypot promised the same hour,
but waited until the birds were full. They founded twice as many nests as you, and start Tuesday
distrusted.

## Playing

Each day you answer two questions, with a line for each. The hours are 1pm to 6pm.

| Question | Answers |
|-|-|
| What do you promise? | `40 at 3`, `all at 3`, `home` |
| What do you secretly release? | `keep` (your word), `40 at 4`, `30 at 3, rest at 4`, `home`, `pact` |

At either one, `help` prints the rules, `trust` shows who trusts whom, and `quit` leaves.

`rest` and `all` send every ready ant that's left, promised or not. If 60 are ready and you promised
20, `15 at 2, rest at 3` sends 45 at 3pm.

Colonies that trust each other at 3 or more form a circle. A member favors its circle's call, but
may name another hour or stay home.

### Taking back a slip

Once a week, `undo` takes back your last answer and asks its question again.
If you promised `6 at 1` and meant `60 at 1`, type `undo` at the release question. The colonies that
speak after you reply afresh to your new promise, and nobody holds the first against you. `help`,
`trust` and lines that were turned away don't count as answers.

It's too late once a rival has agreed to your offer or refused it. A release always stands too,
since the evening has shown you the rivals' by the next question. An `undo` that's turned away isn't
used up.

### Secret pacts

Once you've promised a flight, you may make one offer a day to a rival that told you its hour. At
the release question, `ask Fire at 3` proposes that you each release your promised number at 3pm.
Fire answers, and you're asked again. `pact` then keeps your side, and `keep` your public promise.

Every rival agrees to its own hour. Any other hour is a plot, and the answer depends on the rival's
temperament. There is one rival of each kind, and you learn which was which at the end of the week.

- The eager one agrees if it expects more nests that way.
- The sly one answers in the same way, but then releases as if you had never asked.
- The wary one agrees if it expects more nests, and trusts you at 3 or more.
- The steady one refuses. If you release any ants it tells, and every rival trusts you 2 less.

A pact is kept by the same three-quarters rule as a promise, and can't be called off. Breaking it
costs 5 with the partner, and keeping it cancels any loss with the partner that day. Everyone else,
and the Word column, judge only the public promise.

## What's proved

`stet prove` shows that these rules hold for every seed, and whatever you choose.

- **Ants.** Each colony's waiting, eaten and surviving ants always add up to 300, and change by just
  what happened that afternoon. No colony releases more ants than it has ready, which is 60 on
  Monday and 40 more each morning, less those that have flown.
- **Birds.** Hour by hour, they eat until they're full, and never more than their appetite. Rain
  grounds every flight from the hour that it sets in.
- **Losses.** Each is less than one ant from the colony's exact share. The largest fractions are
  rounded up, and lots break ties. No two lots are equal, the rule treats every colony alike, and
  the smaller of two flights in an hour never loses more.
- **Nests.** Survivors found nests only if another colony had survivors in the air within an hour of
  theirs, and then as many as `help` says, rounded down for each hour.
- **Your choices.** Each day is played once, after you've answered both questions, with your final
  promise, offer and releases. At most one offer a day is answered.
- **Undo.** You can take back one promise a week, until you release or a rival answers that day's
  offer. Nothing else uses up your undo. A promise that you took back leaves no trace in the game,
  and no day is played again once its releases have been shown.
- **Secret releases.** A rival's releases depend on nobody else's that day, including yours. The
  seed and the day settle the weather and the lots, whatever anyone chooses. Neither the rivals'
  releases nor the weather is worked out until you've chosen, so no promise or answer looks ahead at
  them.
- **Whispers.** A colony keeps its hour from those whom it shuns. If it joins a whispered hour, it
  keeps that secret too. It hides its hour from nobody else, and never from its own circle. A rival
  chooses its promise from what it heard before its turn.
- **Hidden hours.** A rival's promise and releases don't depend on an hour that was kept from it.
  Whether you can ask it, and its answer, don't depend on an hour that was kept from either of you.
  Both assume that the rest of the meeting stays the same, including who hears each hour. A colony
  that did hear the hour may speak differently because of it, and that can sway the others.
- **Circles.** No colony is in two. Every member of a circle hears every other member's hour.
- **Your word.** A promise or a pact counts as kept just when `help` says so. Doing just what you
  promised always keeps the promise. Releasing nothing at your hour always breaks it, if another
  colony promised that hour too.
- **Offers.** Every rival agrees to its own hour. The steady one refuses every plot, and is the only
  one that tells. A rival that agreed releases exactly as agreed, unless it's the sly one. All the
  others release just what they would have without your offer.
- **Trust.** It moves each evening by the amounts in `help`, and these things follow.
  - Breaking your public word never earns trust.
  - A broken word costs 5 only with those whom you stood up or flew an hour behind, or with a
    partner whose pact you broke.
  - Keeping a pact never costs trust with the partner, and breaking one never earns any.
  - Keeping your public word costs trust only if you break a pact, or release ants after naming the
    hour after one that you'd heard, or release ants after the steady rival refused your plot.
  - Staying home without breaking your word or a pact costs nothing, and wears each grudge down by
    1.
- **Warnings.** If you keep your word and any pact, and no plot of yours is told, you lose trust
  only with rivals in the meeting's warning. Moving an hour that was kept from you changes neither
  that warning nor the line about staying home, so long as what you hear stays the same.
- **Winning.** The winners are exactly the colonies with the most nests.

The proofs don't show that the game never stops with a panic. Number ranges that aren't proved are
checked as the game runs. Each time that a day is played, the game also checks that the week isn't
over, that your releases fit your ready ants and that your offer was allowed.

## What's only tested

No proof covers the things below. `stet test --scripts` tries them on many examples.

- **Luck.** Tests measure that the lots, the order of speaking and the temperaments are drawn
  fairly. They also measure that the forecasts are honest, and tell no more about the weather than
  they say.
- **Friends and foes.** Tests check who is in a circle, and whom a colony shuns.
- **The rivals' choices.** Tests check that rivals favor their circle's call, that the steady one
  never lies, and that each decides on betrayal by its own luck. To check which plots the eager, sly
  and wary ones join, every possible offer in 100 weeks is compared with a plain reckoning of the
  nests.
- **Balance.** Each of six simple styles of play wins under half of 500 weeks. None of those styles
  makes offers.
- **What you type.** Tests give the game good and bad lines and options, and check how it reads
  them.
- **What's printed.** A hundred weeks are played through the whole program, and its standings,
  forecasts, meetings, afternoons and verdicts are compared with the days that were played. That
  includes showing no release before you've chosen, and no whispered hour before the evening. A
  hundred more weeks have offers, and check the answers, the news of each pact and the standings.
- **What's printed around an undo.** In 25 weeks of random lines, the whole output is compared with
  that of weeks in which the answer that was taken back was never given.
- **The meeting's advice.** On days without an offer, tests check that "without blame" means no loss
  of trust. They also check that the warning reaches the screen, and names just those whom your
  flight would annoy.
- **Width.** Tests check that everything fits in 78 columns, including `--help` and the complaints
  about options.

## The code

The code is in src/. `main` asks the day's questions, and is the only module that does input and
output. `commands` reads what you type, and `undo` says when an answer may be taken back.
`morning_screen`, `evening_screen` and `help` make what's printed, and share the phrases in
`wording`.

`basics` has the game's sizes and small types. `weather`, `losses`, `afternoon` and `ledger` are the
rules of a flight, and `promises`, `pacts` and `trust` are those of a colony's word. `rivals` is the
computer's play.

`game` ties a week together and plays each day. It has five parts, each in a file of its own. `dice`
draws all the luck from the seed, and `meeting` lets the colonies promise in turn. `whispers`
decides whom an hour is kept from, `views` gives a colony what it knows, and `offers` gets a rival's
answer.

The tests of a module or a part are beside it, in a .tests file of the same name. The other tests
play whole days and weeks:

- trust_stories.tests, pact_stories.tests and week_stories.tests each follow a few seeded weeks.
- transcript.tests compares whole weeks of output with the days that were played.
- balance.tests plays the simple styles, and readme.tests plays the day that's shown above.
- test/run.sh gives the built program its largest inputs.

The tests share three files of helpers. tool.tests runs the program, page.tests reads a screen, and
samples.tests has values to start from. NOTES.md lists the rules that must always hold, and the
smaller ones that this page leaves out.

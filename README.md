# The Day the Ants Fly

A terminal game of timing and loose promises. You lead one of five ant colonies through a week of
uncertain weather. Your winged ants found nests only if they meet another colony's, but whoever goes
up first feeds the birds. The four computer colonies remember who keeps their word, form circles
that hide their hour from liars, and sometimes let their friends go up first. The most nests win.

## Playing

    stet build
    tmp/main              # a new week
    tmp/main --seed 4     # the same weather and rivals each time

Each day you answer two questions, with a line for each. The hours are 1pm to 6pm.

| Question | Answers |
|-|-|
| What do you promise? | `40 at 3`, `all at 3`, `home` |
| What do you secretly release? | `keep` (your word), `40 at 4`, `30 at 3, rest at 4`, `home`, `pact` |

At either one, `help` prints the rules, `trust` shows who trusts whom, and `quit` leaves.

`rest` and `all` send every ready ant that's left, promised or not. If 60 are ready and you promised
20, `15 at 2, rest at 3` sends 45 at 3pm.

Colonies that trust each other at 3 or more form a circle. A member favors its circle's call, but may
name another hour or stay home.

### Taking back a slip

Once a week, `undo` takes back your last answer and asks its question again. If you promised `6 at 1`
and meant `60 at 1`, type `undo` at the release question. The colonies that speak after you reply
afresh to your new promise, and nobody holds the first against you. `help`, `trust` and lines that
were turned away don't count as answers.

It's too late once a rival has agreed to your offer or refused it. A release always stands too,
since the evening has shown you the rivals' by the next question. An `undo` that's turned away isn't
used up.

### Secret pacts

Once you've promised a flight, you may make one offer a day to a rival that told you its hour. At
the release question, `ask Fire at 3` proposes that you each release your promised number at 3pm.
Fire answers, and you're asked again. `pact` then keeps your side, and `keep` your public promise.

Every rival agrees to its own hour. Any other hour is a plot:

| Rival | Its answer to a plot |
|-|-|
| eager | Agrees if it expects more nests that way. |
| sly | The same, but it releases as if you had never asked, whatever it agreed to. |
| wary | Agrees if it expects more nests, and trusts you at 3 or more. |
| steady | Refuses. If you release any ants it tells, and every rival trusts you 2 less. |

A pact is kept by the same three-quarters rule as a promise, and can't be called off. Breaking it
costs 5 with the partner, and keeping it cancels any loss with the partner that day. Everyone else,
and the Word column, judge only the public promise.

## What's proved

- **Ants.** Each colony's waiting, eaten and surviving ants always add up to 300, and change by just
  what happened that afternoon. No colony releases more ants than it has ready, which is 60 on
  Monday and 40 more each morning, less those that have flown.
- **Birds.** Hour by hour, they eat until they're full, and never more than their appetite. Rain
  grounds every flight from the hour that it sets in.
- **Losses.** Each is less than one ant from the colony's exact share. The largest fractions are
  rounded up, and lots break ties. No two lots are equal, the rule treats every colony alike, and
  the smaller of two flights in an hour never loses more. That the lots are drawn fairly is only
  tested.
- **Nests.** Survivors found nests only if another colony had survivors in the air within an hour of
  theirs, and then as many as `help` says, rounded down for each hour.
- **Your choices.** Each day is played once, after you've answered both questions, with your final
  promise, offer and releases. At most one offer a day is answered.
- **Undo.** You can take back one promise a week, until you release or a rival answers that day's
  offer. Nothing else uses up your undo. A promise that you took back leaves no trace in the game,
  and no day is played again once its releases have been shown.
- **Secret releases.** A rival's releases depend on nobody else's that day, including yours. The seed
  and the day settle the weather and the lots, whatever anyone chooses. Neither the rivals' releases
  nor the weather is worked out until you've chosen, so no promise or answer looks ahead at them.
- **Whispers.** A colony keeps its hour from those whom it shuns. If it joins a whispered hour, it
  keeps that secret too. It hides its hour from nobody else, and never from its own circle. A rival
  chooses its promise from what it heard before its turn.
- **Hidden hours.** A rival's promise and releases don't depend on an hour that was kept from it.
  Whether you can ask it, and its answer, don't depend on an hour that was kept from either of you.
  Both assume that the rest of the meeting stays the same, including who hears each hour. A colony
  that did hear the hour may speak differently because of it, and that can sway the others.
- **Circles.** No colony is in two. Every member of a circle hears every other member's hour.
- **Your word.** A promise or a pact counts as kept just when `help` says so. Doing just what you
  promised always keeps the promise. Releasing nothing at your hour always breaks it, if another
  colony promised that hour too.
- **Offers.** Every rival agrees to its own hour. The steady one refuses every plot, and is the only
  one that tells. A rival that agreed releases exactly as agreed, unless it's the sly one. All the
  others release just what they would have without your offer.
- **Trust.** It moves each evening by the amounts in `help`. Also:
  - Breaking your public word never earns trust.
  - A broken word costs 5 only with those whom you stood up or flew an hour behind, or with a partner
    whose pact you broke.
  - Keeping a pact never costs trust with the partner, and breaking one never earns any.
  - Keeping your public word costs trust only if you break a pact, or release ants after naming the
    hour after one that you'd heard, or release ants after the steady rival refused your plot.
  - Staying home without breaking your word or a pact costs nothing, and wears each grudge down by 1.
- **Warnings.** If you keep your word and any pact, and no plot of yours is told, you lose trust only
  with rivals in the meeting's warning. Moving an hour that was kept from you changes neither that
  warning nor the line about staying home, so long as what you hear stays the same. That the warning
  reaches the screen, with those names and no others, is only tested.
- **Winning.** The winners are exactly the colonies with the most nests.

No proof covers how your lines are read, including the word `undo`, or any other text that's printed.
Nor do they cover who is in a circle, whom a colony shuns, or which plots the eager, sly and wary
rivals join. All of that is only tested. They don't show that the game never stops with a panic,
either.

## What's only tested

- That the lots, the order of speaking and the temperaments are drawn fairly, and that the forecasts
  are honest, and tell no more about the weather than they say.
- Who is in a circle, and whom a colony shuns.
- How the rivals behave, including that they favor their circle's call, that the steady one never
  lies, and that each decides on betrayal by its own luck. Their answers to every possible offer in
  100 weeks are compared with a plain reckoning of the nests.
- The balance: each of six simple styles of play wins under half of 500 weeks. None makes offers.
- Reading what you type.
- What the screens say. A hundred weeks are played through the whole program, and its standings,
  forecasts, meetings, afternoons and verdicts are compared with the days that were played. That
  includes showing no release before you've chosen, and no whispered hour before the evening. In a
  hundred more, with offers, so are the answers, the news of each pact and the standings.
- What's printed around an undo. In 25 weeks of random lines, the whole output is compared with that
  of weeks in which the answer that was taken back was never given.
- That "without blame" means no loss of trust, and that every meeting warns you of just those whom
  your flight would annoy. Both are about the public promise, and a pact that you make afterward can
  change them.
- That everything fits in 78 columns, including `--help` and the complaints about options.

Number ranges that aren't proved are checked as the game runs. So is that the week isn't over, that
your releases fit your ready ants and that your offer was allowed, each time that a day is played.

## The code

In src/, `losses`, `afternoon` and `ledger` are the rules of a flight, `promises`, `pacts` and `trust`
those of the morning, and `rivals` is the computer's play. `game` ties a week together. Only `main`
does input and output. Each module's tests are beside it, and transcript.tests reads whole weeks of
output.

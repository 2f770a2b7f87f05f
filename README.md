# The Day the Ants Fly

A terminal game of timing and loose promises. You lead one of five ant colonies through a week of
uncertain weather. Your winged ants found nests only if they meet another colony's, but whoever goes
up first feeds the birds. The four computer colonies remember who keeps their word, form circles
that hide their hour from liars, and sometimes let their friends go up first. The most nests win.

## Playing

    stet build
    tmp/main              # a new week
    tmp/main --seed 4     # the same weather and rivals each time

Each day you answer two questions, with a line for each. The hours are 1pm to 6pm.

| Question | Answers |
|-|-|
| What do you promise? | `40 at 3`, `all at 3`, `home` |
| What do you secretly release? | `keep` (your word), `40 at 4`, `30 at 3, rest at 4`, `home`, `pact` |

At either one, `help` prints the rules, `trust` shows who trusts whom, and `quit` leaves.

### Taking back a slip

Once a week, `undo` takes back your last answer and asks its question again. If you promised `6 at 1`
and meant `60 at 1`, type `undo` at the release question. The colonies that speak after you reply
afresh to your new promise, and nobody holds the first against you. `help`, `trust` and lines that
were turned away don't count as answers.

It's too late once a rival has agreed to your offer or refused it. A release always stands too,
since the evening has shown you the rivals' by the next question. An `undo` that's turned away isn't
used up.

### Secret pacts

Once you've promised a flight, you may make one offer a day to a rival that told you its hour. At
the release question, `ask Fire at 3` proposes that you each release your promised number at 3pm.
Fire answers, and you're asked again. `pact` then keeps your side, and `keep` your public promise.

Every rival agrees to its own hour. Any other hour is a plot:

| Rival | Its answer to a plot |
|-|-|
| eager | Agrees if it expects more nests that way. |
| sly | The same, but it releases as if you had never asked, whatever it agreed to. |
| wary | Agrees if it expects more nests, and trusts you at 3 or more. |
| steady | Refuses. If you release any ants it tells, and every rival trusts you 2 less. |

A pact is kept by the same three-quarters rule as a promise, and can't be called off. Breaking it
costs 5 with the partner, and keeping it cancels any loss with the partner that day. Everyone else,
and the Word column, judge only the public promise.

## What's proved

- **Ants.** Each colony's waiting, eaten and surviving ants always add up to 300, and change by just
  what happened that afternoon. No colony releases more ants than it has ready, which is 60 on
  Monday and 40 more each morning, less those that have flown.
- **Birds.** Hour by hour, they eat until they're full, and never more than their appetite. Rain
  grounds every flight from the hour that it sets in.
- **Losses.** Each is less than one ant from the colony's exact share. The largest fractions are
  rounded up, and lots break ties. No two lots are equal, a colony's seat makes no difference, and
  the smaller of two flights in an hour never loses more. That the lots are drawn fairly is only
  tested.
- **Nests.** Survivors found nests only if another colony had survivors in the air within an hour of
  theirs, and then exactly as many as `help` says.
- **Your choices.** A day is played once, only after you've answered both questions, and with the
  promise, offer and releases that were last read from your lines. At most one offer a day is
  answered. Reading those lines is only tested.
- **Undo.** At most one promise a week is taken back, and never once a rival has answered that day's
  offer. Nothing else uses up your undo, and it's turned away for just the three reasons in
  NOTES.md, in that order. Each day is played from the game that the day before left, so a promise
  that you took back leaves no trace in it, and no day is played again once its releases have been
  shown. Recognizing `undo`, and asking again, are only tested.
- **Secret releases.** The rivals' releases depend on nobody else's releases that day, including
  yours. The seed and the day settle the weather and the lots, whatever anyone chooses. The code that
  picks the rivals' releases or draws the weather is never called until you've chosen.
- **Whispers.** A rival promises from what was said before its turn, and doesn't look at the weather
  that will come. It gets each announcement as it would hear it, and moving an hour that was kept
  from it changes neither its promise nor its releases. An hour is kept from just those outside the
  speaker's circle whom it shuns, or from whom a call that it joins was kept. Who is shunned is only
  tested.
- **Circles.** No colony is in two. Everyone in your circle hears your hour, and you hear theirs,
  and the same goes for the rivals. Who is in a circle is only tested.
- **Your word.** A promise or a pact counts as kept just when `help` says so. Doing just what you
  promised always keeps the promise, and standing up a colony that promised the same hour never
  does.
- **Offers.** The three rivals that you didn't ask release just what they would have without your
  offer, and so do one that refused and the sly one. Any other that agreed releases exactly as
  agreed. Every rival agrees to its own hour, and just the steady one tells of a plot, which it
  never joins. Whether the others join one is only tested.
- **Answers.** No answer looks at the weather that will come. Moving an hour that was kept from you,
  or from the rival, changes neither whether you can ask it nor its answer, so long as each hour is
  still kept from the same colonies.
- **Trust.** It moves each evening by exactly the amounts in `help`. Keeping a pact never costs any
  with the partner, and breaking one never earns any. Breaking your public word never earns any
  either. Keeping it costs none, except with the partner of a pact that you broke, or if you
  released ants after naming the hour after one that you'd heard, or after the steady rival refused
  your plot. A colony that stays home without breaking its word never loses trust, and wears each
  grudge down by 1. To its partner, a pact is its word too.
- **Winning.** The winners are exactly the colonies with the most nests, and the verdict is handed
  those colonies and their score. Its wording is only tested.

The proofs stop at the screen: none is about the text that's printed. They don't show that the game
never stops with a panic, either.

## What's only tested

- That the lots, the order of speaking and the temperaments are drawn fairly, and that the forecasts
  are honest, and tell no more about the weather than they say.
- Who is in a circle, and whom a colony shuns.
- How the rivals behave, including that the steady one never lies, and that each decides on betrayal
  by its own luck. Their answers to every possible offer in 100 weeks are compared with a plain
  reckoning of the nests.
- The balance: each of six simple styles of play wins under half of 500 weeks. None makes offers.
- Reading what you type.
- What the screens say. A hundred weeks are played through the whole program, and its standings,
  forecasts, meetings, afternoons and verdicts are compared with the days that were played. That
  includes showing no release before you've chosen, and no whispered hour before the evening. In a
  hundred more, with offers, so are the answers, the news of each pact and the standings.
- What's printed around an undo. In 25 weeks of random lines, the whole output is compared with that
  of weeks in which the answer that was taken back was never given.
- That the screens fit in 78 columns, that "without blame" means no loss of trust, and that the
  warning after it names just those whom your flight would annoy. Both are about the public promise,
  and a pact that you make afterward can change them.

Number ranges that aren't proved are checked as the game runs. So is that the week isn't over, that
your releases fit your ready ants and that your offer was allowed, each time that a day is played.

## The code

In src/, `losses`, `afternoon` and `ledger` are the rules of a flight, `promises`, `pacts` and `trust`
those of the morning, and `rivals` is the computer's play. `game` ties a week together. Only `main`
does input and output. Each module's tests are beside it, and transcript.tests reads whole weeks of
output.

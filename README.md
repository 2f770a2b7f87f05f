# The Day the Ants Fly

A terminal game of timing and loose promises. You lead one of five ant colonies through a week of
uncertain weather. Your winged ants found nests only if they meet another colony's, but whoever goes
up first feeds the birds. The four computer colonies remember who keeps their word, form circles
that hide their hour from liars, and sometimes let their friends go up first. The most nests win.

## Playing

    stet build
    tmp/main              # a new week
    tmp/main --seed 4     # the same weather and rivals each time

Each day you answer two questions, with a line for each. The hours are 1pm to 6pm.

| Question | Answers |
|-|-|
| What do you promise? | `40 at 3`, `all at 3`, `home` |
| What do you secretly release? | `keep` (your word), `40 at 4`, `30 at 3, rest at 4`, `home` |

At either one, `help` prints the rules, `trust` shows who trusts whom, and `quit` leaves.

## What's proved

- Each colony's waiting, eaten and surviving ants always add up to 300, and change by just what
  happened that afternoon. No colony releases more ants than it has ready.
- Hour by hour, the birds eat until they're full, and never more than their appetite.
- Each loss is less than one ant from the colony's exact share. The largest fractions are rounded
  up, and lots break ties.
- Survivors found nests only if another colony had survivors in the air within an hour of theirs,
  and never more than one each.
- The rivals' releases depend on nobody else's releases that day, including yours.
- Doing just what you promised always counts as keeping your word, and standing up a colony that
  promised the same hour never does. Breaking your word never earns trust.
- The winners are exactly the colonies with the most nests.

## What's only tested

- How many nests a meeting makes, when rain grounds a flight, and that forecasts and lots are fair.
- How much trust changes, who is in a circle, and who hears an hour.
- How the rivals behave, and the balance: each of six simple styles of play wins under half of 500 weeks.
- Reading what you type, what the screens say, and that they reveal nothing before you've chosen.

Number ranges that aren't proved are checked as the game runs.

## The code

In src/, `losses`, `afternoon` and `ledger` are the rules of a flight, `promises` and `trust` those of
the morning, and `rivals` is the computer's play. `game` ties a week together. Only `main` does
input and output.

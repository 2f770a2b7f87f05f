# Reviews

## 2027-01-09, at f38ea5c

One small bug, about trust. Nothing was found wrong with the ants, the birds, the nests or `undo`.

### What I tried
- 6,000 random weeks through the built program, with split releases at the edges of the
  three-quarters rule, 6,104 pacts and 4,724 undos. A separate model checked the losses, nests,
  standings, Word column, trust, circles, whispers, verdicts and line widths. Each week ended as it
  did without the answer that was taken back. The model took the meaning of "stood up" from the
  code, and agreed throughout.
- The 24 given cases, which all match.
- 43 odd lines at both questions (CRLF, NUL, signs, huge numbers, hours 0 and 7), bad UTF-8, 200,000
  lines of junk, input that's closed or cut short, bad seeds, and the game piped into itself. Nothing
  panicked, or was slow.
- Twelve simple styles of play, seven of them with offers, for 500 weeks each. The best won or shared
  214. It waits for sultry air or Sunday, and then offers a plot for an hour after the crowd.

### Bugs
1. **I'm charged for standing up colonies that I flew beside, with every ant that I promised.**
   - Input: `--seed 5`, then `20 at 2` and `20 at 2, 10 at 6`. Meadow and Honeypot fly at 2pm.
   - Right answer: my word is broken, since 2pm got under three quarters of all that I released, and
     it costs 2 with each rival. `help` says "A broken word costs 2, or 5 with those you stood up or
     flew an hour behind", and README.md said that trust moves by exactly those amounts. All 20 ants
     came at 2pm, and none flew at 3pm, so I did neither.
   - What it did: Meadow's and Honeypot's trust fell from 0 to -5, with "You broke your word, and
     let down Meadow and Honeypot." That's just what releasing `home` gets. No given case covers
     this, and neither `help` nor NOTES.md gives "stood up" a wider meaning.

### For the owner to decide
These look deliberate, or are named as gaps, but each can hurt a player.
1. **A slip in a release has no remedy** (the open question in NOTES.md). With `--seed 77`, type
   `60 at 1`, `6 at 1` and `undo`. The slip loses the trust of all four rivals, and `undo` says "It
   is too late to take that back." The ticket counts a release as an answer, but SPEC.md's secret
   releases rule out taking it back.
2. **"Without blame" isn't withdrawn after a pact.** With `--seed 3`, type `60 at 6`, `ask Wood at 2`
   and `home`. The meeting says "you may stay home without blame", and its next line suggests that
   very offer. Staying home then costs 5 with Wood.
3. **The warning about hanging back comes only when I may stay home.** With `--seed 127`, type the
   question's own example, `60 at 5`, and then `keep`. It costs 4 with Honeypot, who had named 4pm,
   with no warning, since others promised 5pm too. Honeypot then keeps its hour from me.
4. **`undo` can be used to scout.** With `--seed 6`, type `60 at 2`, hear all four rivals' replies,
   and then `undo`. It costs only the week's undo, as the ticket allows.

## 2027-01-09, second review, at 9dbca1f

One cosmetic bug, in `--help`. No new bug was found in the play. The bug above is still open.

### What I tried
I looked where the first review didn't: the terminal, the older versions and how the rivals play.
- A real terminal: Ctrl-C, Ctrl-D on an empty and a half-typed line, line editing, stopping and
  resuming, a resize signal and non-blocking input. Each question shows before the game waits, even
  through a pipe. Also `--help`, odd options, a folder as input and a full disk as output.
- 4,000 weeks through the built program, each choice made after reading the screen. All printed just
  what de872af, from before `undo`, prints. The 2,000 without offers also matched bee807d, from
  before pacts, apart from the hint.
- In those weeks, a separate model worked out 4,303 answers to offers, and which rivals would
  whisper, from the screens and the written rules. It agreed on all. The steady rival never lied, the
  birds stayed within the forecast, and the air was wrong on 25% of days. No two seeds gave the same
  week of forecasts.

### Bugs
1. **`--help` is too wide for the screen.**
   - Input: `tmp/main --help`, or `-h`.
   - Right answer: no line over 78 columns. NOTES.md says "Nothing that's printed is wider than 78
     columns."
   - What it did: its second line, "The Day the Ants Fly: a game of timing and loose promises among
     five ant colonies.", has 82, even on a terminal of 80.

### For the owner to decide
These look deliberate, or are named as gaps, but each can hurt a player. Semicolons separate the
lines to type.
1. **A circle doesn't always follow its own call,** though `help` says that its members "follow each
   other's calls". With `--seed 18`, type `30 at 2; keep; 20 at 6; keep; 45 at 2; keep; 85 at 5;
   keep`. On Thursday I speak first, and Wood, the only other member of my circle, names 1pm, which
   nobody had called. I get no nests. After a call from its circle, a rival named another hour 3%
   of the time, and promised to stay home 8%.
2. **`rest` means all my ready ants, and not the rest of my promise.** Only NOTES.md says so, and the
   release question's own example uses the word. With `--seed 5`, type `20 at 2; 15 at 2, rest at 3`.
   It sends 45 at 3pm, not 5, which loses the trust of all four rivals and can't be undone.
3. **I can be blamed for standing up colonies that hid their hour from me.** With `--seed 3896`, type
   `60 at 5; keep; 20 at 2; home`. On Tuesday Wood, who trusts me, joins my own hour in a whisper,
   since Meadow had whispered it too. I hear nobody name 2pm, and staying home takes Wood from 1 to
   -4. The meeting's silence after a whisper is as you asked, but `help` doesn't warn that a whisper
   may have named my hour.
4. **A kept promise of 20 can earn nothing.** With `--seed 5`, type `20 at 2; 15 at 2, 5 at 3`. All
   20 fly and the Word column shows +, but no trust is earned. In `help`'s "A kept flight of 20 or
   more", only the ants at the promised hour count.
5. **A rival may throw its brood away on Sunday.** With `--seed 806`, type `30 at 3; home; 100 at 4;
   100 at 5; 70 at 4; home; 180 at 2; keep; home; home; 80 at 3; home; 20 at 3; home`. Meadow shares
   the lead and calls 5pm, and its whole circle names 1pm. It keeps its 200 ants at home, and ends
   with 19 nests to Wood's 95. A rival stayed home on Sunday 92 times in the 4,000 weeks.
6. **Ctrl-C loses the seed.** It's printed only at the end, so a week that was started without
   `--seed` can't then be played again. `quit` and Ctrl-D do print it.

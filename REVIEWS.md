# Reviews

## 2027-01-09, at f38ea5c

One small bug, about trust. Nothing was found wrong with the ants, the birds, the nests or `undo`.

### What I tried
- 6,000 random weeks through the built program, with split releases at the edges of the
  three-quarters rule, 6,104 pacts and 4,724 undos. A separate model checked the losses, nests,
  standings, Word column, trust, circles, whispers, verdicts and line widths. Each week ended as it
  did without the answer that was taken back. The model took the meaning of "stood up" from the
  code, and agreed throughout.
- The 24 given cases, which all match.
- 43 odd lines at both questions (CRLF, NUL, signs, huge numbers, hours 0 and 7), bad UTF-8, 200,000
  lines of junk, input that's closed or cut short, bad seeds, and the game piped into itself. Nothing
  panicked, or was slow.
- Twelve simple styles of play, seven of them with offers, for 500 weeks each. The best won or shared
  214. It waits for sultry air or Sunday, and then offers a plot for an hour after the crowd.

### Bugs
1. **I'm charged for standing up colonies that I flew beside, with every ant that I promised.**
   - Input: `--seed 5`, then `20 at 2` and `20 at 2, 10 at 6`. Meadow and Honeypot fly at 2pm.
   - Right answer: my word is broken, since 2pm got under three quarters of all that I released, and
     it costs 2 with each rival. `help` says "A broken word costs 2, or 5 with those you stood up or
     flew an hour behind", and README.md said that trust moves by exactly those amounts. All 20 ants
     came at 2pm, and none flew at 3pm, so I did neither.
   - What it did: Meadow's and Honeypot's trust fell from 0 to -5, with "You broke your word, and
     let down Meadow and Honeypot." That's just what releasing `home` gets. No given case covers
     this, and neither `help` nor NOTES.md gives "stood up" a wider meaning.

### For the owner to decide
These look deliberate, or are named as gaps, but each can hurt a player.
1. **A slip in a release has no remedy** (the open question in NOTES.md). With `--seed 77`, type
   `60 at 1`, `6 at 1` and `undo`. The slip loses the trust of all four rivals, and `undo` says "It
   is too late to take that back." The ticket counts a release as an answer, but SPEC.md's secret
   releases rule out taking it back.
2. **"Without blame" isn't withdrawn after a pact.** With `--seed 3`, type `60 at 6`, `ask Wood at 2`
   and `home`. The meeting says "you may stay home without blame", and its next line suggests that
   very offer. Staying home then costs 5 with Wood.
3. **The warning about hanging back comes only when I may stay home.** With `--seed 127`, type the
   question's own example, `60 at 5`, and then `keep`. It costs 4 with Honeypot, who had named 4pm,
   with no warning, since others promised 5pm too. Honeypot then keeps its hour from me.
4. **`undo` can be used to scout.** With `--seed 6`, type `60 at 2`, hear all four rivals' replies,
   and then `undo`. It costs only the week's undo, as the ticket allows.

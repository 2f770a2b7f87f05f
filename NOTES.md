# Notes

## Open questions about the spec
None.

## Rules that must always hold
- **Ants.** Every ant of mine is waiting, eaten or surviving. None appears, vanishes or flies twice.
- **Birds.** They eat until they are full, and never more than their appetite.
- **Losses.** I lose my share of what the birds eat, in proportion to the numbers flying. Rounding
  moves that by less than one ant, and favors no colony.
- **Nests.** My survivors found nests only if they meet fliers from another colony.
- **Winning.** The colony with the most new nests wins, and those that tie share the win.
- **Secret releases.** Nobody sees my releases before choosing theirs, and I don't see theirs before
  choosing mine.
- **Secret offers.** An offer is secret until the evening: the other three rivals release just what
  they would have without it.
- **Hidden hours.** No warning, and no answer to an offer, gives away an hour that was kept from me.
  Moving such an hour, still kept from the same colonies, changes neither.
- **Circles.** Everyone in my circle hears my hour, and I hear theirs.
- **Trust.** A pact is a word to the partner alone, and everyone else judges only the public
  promise. Keeping a word is never taken for a lie, and breaking one never earns trust. Staying home
  without breaking a word costs no trust, and nor does keeping a pact with the partner. A broken
  word costs me 5 only with those whom I stood up or flew an hour behind, or with a partner whose
  pact I broke.
- **Warnings.** I never lose trust for hanging back unless that morning's meeting warned me.
- **Undo.** After an undo, the week goes on exactly as if I had never given the answer that I took
  back, except that my undo is used.
- **Width.** Nothing that's printed is wider than 78 columns.

## Other rules
The game's `help` (src/help.stet) gives the numbers for hatching, birds, nests, weather, promises,
trust, circles, pacts and undo. These are the rules that it, SPEC.md and README.md leave out.

### The day
- Weather kills no ants, but poor air makes fewer nests. Ants that are too young to fly, held back
  or rained off all count as waiting.
- The order of speaking is drawn afresh each morning, as are the lots that break ties in rounding.
- Every release is revealed in the evening, and judged, even if it was rained off.

### The meeting
- Whenever I promise the hour after one that I heard before my turn, the meeting names each colony
  that my flight would annoy. That comes after the last reply and any word that I may stay home.
- When I can make an offer, the meeting ends with an example: the first rival in the `trust` table
  that I can ask, and its own hour.
- "Without blame" is about my public promise. A pact that I make afterward still binds me.
- If an hour was whispered away from me, the meeting doesn't say that I may stay home. The whisper
  may have named my hour, and then staying home breaks my word. If nobody promised my hour, staying
  home is still blameless.
- A whisper hides the hour but not the number. It stays a whisper to me even if a member of my
  circle joins it and tells me the hour.

### Trust and circles
- Only the ants at the promised hour count toward the 20 that earn trust.
- A broken word costs its 2 or 5 in place of the 4 for hanging back, and not on top of it.
- A colony in no circle also keeps its hour from those whom it distrusts.
- My colony forms opinions, joins circles and whispers by the same rules as the others.
- The largest group of mutual friends forms a circle first, or of two as large the one with more
  trust. The order of the `trust` table breaks the last tie: of the colonies that are in just one of
  the two groups, the last in the table loses it for its group.

### The rivals
- The rivals know only what a player in their place would.
- "Send friends up early" is a betrayal: a colony agrees on an hour with those who trust it, and
  then flies an hour later, once they have fed the birds. No rival sacrifices itself for a friend.
- A rival may stay home even on Sunday.

### Pacts
- A rival expects more nests from a plot if it beats everyone keeping their word, by the forecast
  and the chance of rain. A tie isn't enough. It counts only promises whose hours we have both
  heard, and my ants at the pact's hour. If I kept my hour from it, it doesn't count on my public
  promise.
- A pact is judged both ways, so it moves my trust in the partner too.
- A colony that kept its pact isn't said to have let down or annoyed its partner. If it broke its
  public promise, the evening still says so. For one that broke its pact, the complaints are those
  of the public promise.
- The 2 that I lose when my plot is told comes after the day's usual change and its limits.

### Typing and leaving
- A promise names one hour, and no more ants than are ready. Releases can be split over any hours,
  and there is no step to confirm them.
- "all" and "rest" take what the earlier flights on that line have left, so they have to come last.
- A line that isn't understood is asked for again, and costs nothing.
- An offer is turned away for the first of these that applies, and isn't used up: an unknown rival,
  a bad hour, no flight promised (as at the first question), an offer already answered today, and a
  rival that told me no hour. Like `keep`, `pact` isn't understood at the first question.
- `undo` asks for my promise again without the screen above it, and I may use it to hear the replies
  to a promise first. It's turned away for the first of these that applies: I've had this week's, I
  haven't yet given an answer this week, and my last answer has to stand.
- A complaint about the options goes to standard error, wrapped to fit, and exits with 2.
- Quitting, or the end of the input, exits with 0 and names no winner. The seed is printed last, but
  Ctrl-C prints no seed.

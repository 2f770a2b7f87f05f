# Notes

## Open questions about the spec
None.

## Rules that must always hold
1. Every ant of mine is waiting, eaten or surviving. None appears, vanishes or flies twice.
2. The birds eat until they are full, and never more than their appetite.
3. I lose my share of what the birds eat, in proportion to the numbers flying. Rounding moves that
   by less than one ant, and favors no colony.
4. My survivors found nests only if they meet fliers from another colony.
5. Nobody sees my releases before choosing theirs, and I don't see theirs before choosing mine.
6. Keeping my word is never taken for a lie, and breaking it never earns trust. Here and in rule 8,
   a pact is a word given to the partner alone. Everyone else judges only the public promise.
7. The colony with the most new nests wins.
8. A colony that stays home without breaking its word never loses trust.
9. Everyone in my circle hears my hour, and I hear theirs.
10. An offer is secret until the evening: the other three rivals release just what they would have
    without it.
11. No answer to an offer gives away an hour that was kept from me. An answer gives nothing away if
    moving a hidden hour, still kept from the same colonies, doesn't change it.
12. Keeping a pact never costs trust with the partner, and breaking one never earns any.
13. After an undo, the week goes on exactly as if I had never given the answer that I took back,
    except that my undo is used.
14. Having an `undo` changes nothing in a week that doesn't use it.
15. A broken word costs me 5 only with those whom I stood up or flew an hour behind, or with a
    partner whose pact I broke.
16. I never lose trust for hanging back unless that morning's meeting warned me, and no warning
    gives away an hour that was kept from me.
17. Nothing that's printed is wider than 78 columns.

## Other rules
The game's `help` (src/help.stet) gives the numbers for hatching, birds, nests, weather, promises,
trust, circles, pacts and undo. Besides those:
- One person plays one colony, and the computer plays the other four.
- "Send friends up early" is a betrayal: a colony agrees on an hour with those who trust it, and
  then flies an hour later, once they have fed the birds. No rival sacrifices itself for a friend.
- Weather kills no ants. Rain keeps them at home, and poor air makes fewer nests.
- The order of speaking is drawn afresh each morning, as are the lots that break ties in rounding.
- The forecast tells no more about the weather than it says.
- A promise names one hour, and no more ants than are ready. Releases can be split over any hours.
- "all" and "rest" take what the earlier flights on that line have left, so they have to come last.
- Ants that are too young to fly, held back or rained off all count as waiting.
- Every release is revealed in the evening, and judged, even if it was rained off.
- Whenever I promise the hour after one that I heard before my turn, the meeting names each colony
  that my flight would annoy. That comes after the last reply and any word that I may stay home, and
  before the example of an offer.
- If an hour was whispered away from me, the meeting doesn't say that I may stay home. Staying home
  is still blameless if nobody promised my hour.
- A broken word costs its 2 or 5 in place of the 4 for hanging back, and not on top of it.
- A colony in no circle also keeps its hour from those whom it distrusts.
- A whisper hides the hour but not the number. It stays a whisper to me even if a member of my
  circle joins it and tells me the hour.
- The player's colony forms opinions, joins circles and whispers by the same rules as the others.
- The largest group of mutual friends forms a circle first, or of two as large the one with more
  trust. The order of the `trust` table breaks the last tie: of the colonies that are in just one of
  the two groups, the last in the table loses it for its group. No colony is in two circles.
- The rivals are steady, eager, wary and sly, one of each, and which is which is told at the end.
  They know only what a player in their place would, and each decides on betrayal by its own luck.
- When I can make an offer, the meeting ends with an example: the first rival in the `trust` table
  that I can ask, and its own hour.
- An offer is turned away for the first of these that applies, and isn't used up: an unknown rival,
  a bad hour, no flight promised (as at the first question), an offer already answered today, and a
  rival that told me no hour. Like `keep`, `pact` isn't understood at the first question.
- The eager and the sly agree to a plot just if they expect more nests from it than if everyone kept
  their word, by the forecast and the chance of rain. A tie isn't enough. The wary one also has to
  trust me at 3 or more. The steady one refuses, and tells.
- In weighing a plot, a rival counts only promises whose hours we have both heard, and my ants at
  the pact's hour. If I kept my hour from it, it doesn't count on my public promise.
- A rival that agreed releases exactly as agreed. The sly one, and any that refused, release as they
  would have without my offer.
- A pact is judged both ways, so it moves my trust in the partner too.
- A colony that kept its pact isn't said to have let down or annoyed its partner. If it broke its
  public promise, the evening still says so. For one that broke its pact, the complaints are those
  of the public promise.
- The 2 that I lose when my plot is told comes after the day's usual change and its limits.
- `undo` takes back my last answer, once a week, and asks its question again without the screen
  above it. `help`, `trust` and lines that were turned away, even offers, aren't answers.
- A release stands (rule 5), with no step to confirm it. So does a promise, once a rival has agreed
  to my offer or refused it.
- An `undo` is turned away for the first of these that applies, and isn't used up: I've had this
  week's, I haven't yet given an answer this week, and my last answer has to stand.
- Colonies that tie for the most nests share the win.
- A complaint about the options goes to standard error, wrapped to fit, and exits with 2.
- A line that isn't understood is asked for again, and costs nothing.
- Quitting, or the end of the input, exits with 0 and names no winner. The seed is printed last.

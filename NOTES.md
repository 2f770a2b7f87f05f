# Notes

## Open questions about the spec
- **Calling off a flight after a whisper.** The meeting should always tell me when I may call off my
  flight. We read that as "when I can know it". If an hour was whispered away from me, the meeting
  says neither that I may stay home nor whom flying would annoy, since its silence on other days
  would give the hour away. Staying home is still blameless if nobody promised my hour.

## Rules that must always hold
1. Every ant of mine is waiting, eaten or surviving. None appears, vanishes or flies twice.
2. The birds eat until they are full, and never more than their appetite.
3. I lose my share of what the birds eat, in proportion to the numbers flying. Rounding moves that
   by less than one ant, and favors no colony.
4. My survivors found nests only if they meet fliers from another colony.
5. Nobody sees my releases before choosing theirs, and I don't see theirs before choosing mine.
6. Keeping my word is never taken for a lie, and breaking it never earns trust.
7. The colony with the most new nests wins.
8. A colony that stays home without breaking its word never loses trust.
9. Everyone in my circle hears my hour, and I hear theirs.

## Other rules
The game's `help` (src/help.stet) gives the numbers for hatching, birds, nests, weather, promises,
trust and circles. Besides those:
- One person plays one colony, and the computer plays the other four.
- "Send friends up early" is a betrayal: a colony agrees on an hour with those who trust it, and
  then flies an hour later, once they have fed the birds. No rival sacrifices itself for a friend.
- Weather kills no ants. Rain keeps them at home, and poor air makes fewer nests.
- The order of speaking is drawn afresh each morning, as are the lots that break ties in rounding.
- The forecast tells no more about the weather than it says.
- A promise names one hour, and no more ants than are ready. Releases can be split over any hours.
- "all" and "rest" both mean the ants that the earlier flights on that line have left, so they have
  to come last.
- Ants that are too young to fly, held back or rained off all count as waiting.
- Every release is revealed in the evening, and judged, even if it was rained off.
- When the meeting says that I may stay home, it names any colony that my flight would annoy.
- A broken word costs its 2 or 5 in place of the 4 for hanging back, and not on top of it.
- A colony in no circle also keeps its hour from those whom it distrusts.
- A whisper hides the hour but not the number. It stays a whisper to me even if a member of my
  circle joins it and tells me the hour.
- The player's colony forms opinions, joins circles and whispers by the same rules as the others.
- The largest group of mutual friends forms a circle first, or of two as large the one with more
  trust. The order of the `trust` table breaks the last tie: of the colonies that are in just one of
  the two groups, the last in the table loses it for its group. No colony is in two circles.
- The rivals are steady, eager, wary and sly, one of each, and which is which is told at the end.
  They know only what a player in their place would, and each decides on betrayal by its own luck.
- Colonies that tie for the most nests share the win.
- Nothing that's printed is wider than 78 columns.
- A line that isn't understood is asked for again, and costs nothing.
- Quitting, or the end of the input, exits with 0 and names no winner. The seed is printed last.

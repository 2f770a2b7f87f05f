# Notes

## Open questions about the spec
- **"Send friends up early."** We read this as a betrayal: a colony agrees on an hour with those
  who trust it, and then flies an hour later, once they have fed the birds. It could also have meant
  a sacrifice for a friend's sake, which the computer colonies don't make.
- **Who plays.** One person plays one colony, and the computer plays the other four.
- **Bad weather.** An ant can only be waiting, eaten or surviving, so weather kills none. Rain keeps
  ants at home, and poor air makes fewer nests.

## Rules that must always hold
1. Every ant of mine is waiting, eaten or surviving. None appears, vanishes or flies twice.
2. The birds eat until they are full, and never more than their appetite.
3. I lose my share of what the birds eat, in proportion to the numbers flying. Rounding moves that
   by less than one ant, and favors no colony.
4. My survivors found nests only if they meet fliers from another colony.
5. Nobody sees my releases before choosing theirs, and I don't see theirs before choosing mine.
6. Keeping my word is never taken for a lie, and breaking it never earns trust.
7. The colony with the most new nests wins.

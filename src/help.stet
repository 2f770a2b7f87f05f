// The introduction and the rules, as the player reads them.

pub const introduction = """
  THE DAY THE ANTS FLY

  Your colony has 300 winged ants, and one week to found more nests than four
  rivals. Your ants can mate only with theirs, so you must fly together. But
  whoever goes up first feeds the birds, and everyone remembers a broken word.

  Each morning you make a promise. Then you choose, in secret, what you really
  do. Type "help" for the rules, "trust" to see who trusts whom, or "quit".
  """

pub const rules = """
  ANTS     60 are ready on Monday, and 40 more get their wings each morning.
           Those you hold back stay ready. After Sunday they count for nothing.
           "rest" and "all" send every ready ant that's left, promised or not.
  BIRDS    They eat the first ants up, until they're full for the day. Colonies
           that rise in the same hour share the loss in proportion.
  NESTS    Each survivor needs a mate: another colony's survivor from the same
           hour. Those from the hour before or after count as a third. Of 100
           who mate, 40 found nests in sultry air, 30 in mild and 20 in gusty.
  WEATHER  Once rain sets in, nobody else flies that day, and the ants wait.
           The forecast's air is wrong one day in four, and the outlook's more.
  WORD     You keep it if the promised hour gets at least three quarters of the
           number you promised, and three quarters of all that you release.
           If nobody else promised your hour, you may stay home instead.
  TRUST    It runs from -5 to 5. A kept flight of 20 or more earns 1, or 2 from
           those who flew in that hour. A broken word costs 2, or 5 with those
           you stood up or flew an hour behind. You stood up those who released
           ants at your promised hour, if you gave that hour less than three
           quarters of the number you promised. A quiet, honest day wears a
           grudge down by 1. But if you name the hour after one that you've
           heard, even in a whisper, a kept flight of any size costs 4 with
           those you heard, even if it's rained off. Staying home costs nothing
           unless it breaks your word.
  CIRCLES  Colonies that trust each other at 3 or more form a circle.
           A member favors its circle's call, but may name another hour or stay
           home. If one member distrusts you (below 0), the whole circle keeps
           its hour from you. A colony that joins a whispered hour keeps that
           secret too, but never from a member of its own circle.
  PACTS    Once you've promised a flight, you may make one secret offer a day,
           to a rival that told you its hour: that you each release your
           promised number at the hour that you name. Every rival agrees to
           its own hour, and any other is a plot. The eager and the sly join a
           plot if they expect more nests from it, and so does the wary one if
           it trusts you at 3 or more. But the sly one then does as it likes.
           The steady one refuses, and if you release any ants it tells, which
           costs you 2 more with every rival.
           A pact is kept by the same three quarters as your word, even in the
           rain, and can't be called off. It's a word to your partner alone,
           and the others judge only the public promise. Breaking it costs 5
           with the partner, in place of the usual change. Keeping it cancels
           any loss with the partner that day.
  RECORD   In the Word column, + is a flight as promised, . is a day at home
           and X is a broken word. Pacts don't show there.
  UNDO     Once a week, "undo" takes back the promise that you've just made.
           You promise again, those who speak after you reply afresh, and
           nobody holds the first against you. It's too late once a rival has
           agreed to your offer or refused it. A release always stands, since
           the evening shows you what the others did. An undo that's turned
           away isn't used up.

  To promise:  40 at 3   all at 3   home
  To offer:    ask Fire at 3   (when you're asked what you release)
  To release:  keep   pact   home   40 at 4   30 at 3, rest at 4
  To go back:  undo   (when you're asked what you release)
  Any time:    help   trust   quit
  """

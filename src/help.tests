// Holds what the help says against what the game does.

fn says(phrase: Str) -> Bool { rules.words().list().join(" ").contains(phrase) }

expect says("You stood up those who released ants at your promised hour, if you gave that hour")
expect says("if you gave that hour less than three quarters of the number you promised.")

expect says("A member favors its circle's call, but may name another hour or stay home.")

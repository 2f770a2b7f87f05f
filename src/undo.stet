// When the player may take an answer back.

// The player's latest answer this week. Asides, and lines that were turned away, aren't answers.
pub type LastAnswer = nothing | promise | offer | release

pub table Refusal | message: Str {
  used_up         | "You have used your undo for this week."
  nothing_yet     | "There is nothing to take back."
  too_late        | "It is too late to take that back."
}

// Why an undo is turned away, or none if it's allowed.
pub fn refusal(is_used: Bool, last_answer: LastAnswer) -> Refusal? {
  claim (result is none) == (not is_used and last_answer is :promise)
  claim (result == :used_up) == is_used
  claim (result == :nothing_yet) == (not is_used and last_answer is :nothing)

  if is_used { return :used_up }

  match last_answer {
    :nothing => :nothing_yet
    :promise => none

    // Each of these has shown the player a secret: a rival's answer, or everyone's releases.
    :offer | :release => :too_late
  }
}

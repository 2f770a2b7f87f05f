// What each colony thinks of the others, and the circles that grow out of it.
import ./basics {
  Colony, Plan, Plans, colonies, colony_count, hour_count, hours, per_colony, player,
}
import ./pacts { Answer, Faith, faith, informer }
import ./promises { Promise, Words, kept_word }

pub const highest_level = 5

// Colonies that each trust the others this much can form a circle.
pub const circle_level = 3

// A smaller flight than this is a token, and earns no friends.
pub const serious_flight = 20

// What a broken pact costs with the partner, and what a plot that's told costs with every rival.
const broken_pact_cost = 5
const told_plot_cost = 2

// Below 0 is distrust.
pub type Level = Int where -highest_level <= it <= highest_level

// `levels[observer][subject]` is what the observer thinks of the subject.
pub data Trust { levels: [[Level; colony_count]; colony_count] }

pub fn Trust.new() -> Trust { Trust { levels: [[0; colony_count]; colony_count] } }

// How one colony's day looked to another.
pub table Conduct | change: Int {
  flew_beside     | 2   // It kept its word, in a serious flight at an hour when we flew too.
  flew_apart      | 1   // It kept its word, in a serious flight at some other hour.
  stayed_out      | 0   // It kept its word, and risked little or nothing.
  hung_back       | -4  // It flew as promised, but had heard our hour and named the one after it.
  lied            | -2  // It broke its word.
  let_us_down     | -5  // It broke its word, and either stood us up or flew an hour behind us.
}

pub fn conduct(words: Words, plans: Plans, observer: Colony, subject: Colony) -> Conduct {
  claim (result is :lied | :let_us_down) == not kept_word(words, subject, plans[subject])

  // The evening's "let down" comes from here.
  claim if result is :lied | :let_us_down {
    (result is :let_us_down)
      == (stood_up(words[subject].promise, plans[subject], plans[observer])
        or flew_behind(plans[subject], plans[observer]))
  }

  promise = words[subject].promise
  theirs = plans[subject]
  ours = plans[observer]
  were_we_there = promise.hour() is some(at) and ours[at] > 0
  if not kept_word(words, subject, theirs) {
    were_we_stood_up = were_we_there and promise.falls_short(theirs)
    return if were_we_stood_up or follows(theirs, ours) { :let_us_down } else { :lied }
  }

  hour = promise.hour() else return :stayed_out
  if theirs[hour] > 0 and is_hanging_back(words, observer, subject) { return :hung_back }
  if theirs[hour] < serious_flight { return :stayed_out }
  if were_we_there { :flew_beside } else { :flew_apart }
}

// Whether they released ants an hour after some of ours.
fn follows(theirs: Plan, ours: Plan) -> Bool {
  hours[1..].any(hour => theirs[hour] > 0 and ours[hour - 1] > 0)
}

pub fn is_hanging_back(words: Words, leader: Colony, follower: Colony) -> Bool {
  words[leader].turn < words[follower].turn
    and words[leader].heard_by(follower) is :fly(_, hour)
    and words[follower].promise is :fly(_, later)
    and later == hour + 1
}

fn moved(level: Level, change: Int) -> Level {
  (level + change).clamp(-highest_level, highest_level)
}

// The change that the public promise alone would make.
fn usual_change(
  level: Level,
  words: Words,
  plans: Plans,
  observer: Colony,
  subject: Colony,
) -> Int {
  claim result == change_due(level, words, plans, observer, subject)

  // Any harmless day wears a grudge down, so that a colony with few ants can still make amends.
  seen = conduct(words, plans, observer, subject)
  if seen is :stayed_out and level < 0 { 1 } else { seen.change }
}

fn level_after(level: Level, usual: Int, in_pact: Faith) -> Level {
  match in_pact {
    :no_pact => moved(level, usual)
    :kept => moved(level, max(usual, 0))
    :broken => moved(level, -broken_pact_cost)
  }
}

// Whether the follower heard the leader's hour before its own turn, and then named the next one.
spec fn named_next_hour(words: Words, leader: Colony, follower: Colony) -> Bool {
  :fly(_, first) = words[leader].promise else return false
  :fly(_, second) = words[follower].promise else return false
  second - first == 1
    and words[follower].turn > words[leader].turn
    and not words[leader].hidden_from[follower]
}

// We released ants at their promised hour, and they gave it under three quarters of their number.
spec fn stood_up(promise: Promise, theirs: Plan, ours: Plan) -> Bool {
  promise is :fly(promised, hour) and ours[hour] > 0 and 100 * theirs[hour] < 75 * promised
}

spec fn flew_behind(theirs: Plan, ours: Plan) -> Bool {
  any hour in 1..hour_count { theirs[hour] > 0 and ours[hour - 1] > 0 }
}

// The rule under TRUST in the game's help, before the limits of -5 and 5.
spec fn change_due(
  was: Level,
  words: Words,
  plans: Plans,
  observer: Colony,
  subject: Colony,
) -> Int {
  ours = plans[observer]
  theirs = plans[subject]
  promise = words[subject].promise
  if not kept_word(words, subject, theirs) {
    return if stood_up(promise, theirs, ours) or flew_behind(theirs, ours) { -5 } else { -2 }
  }

  if theirs.sum() > 0 and named_next_hour(words, observer, subject) { return -4 }
  if promise is :fly(_, hour) and theirs[hour] >= 20 {
    return if ours[hour] > 0 { 2 } else { 1 }
  }

  if was < 0 { 1 } else { 0 }
}

// What everyone thinks once the day's releases have been revealed.
pub fn Trust.after(self, words: Words, plans: Plans, answer: Answer? = none) -> Trust {
  // Whatever was said, an honest day at home costs nothing, and wears a grudge down by 1.
  claim every observer in 0..colony_count {
    every subject in 0..colony_count {
      was = @levels[observer][subject]
      if observer != subject
          and plans[subject].sum() == 0
          and kept_word(words, subject, plans[subject])
          and faith(answer, words, plans, observer, subject) is not :broken {
        result.levels[observer][subject] == if was < 0 { was + 1 } else { was }
      }
    }
  }

  // Keeping a pact never costs trust with the partner, and breaking any word never earns it.
  claim every observer in 0..colony_count {
    every subject in 0..colony_count {
      was = @levels[observer][subject]
      now = result.levels[observer][subject]
      is_honest = kept_word(words, subject, plans[subject])
      was_told_on = subject == player and answer is some(:will_tell(_))
      if observer != subject {
        match faith(answer, words, plans, observer, subject) {
          :kept => if is_honest { now >= was } else { now == was }
          :no_pact if is_honest => now >= was
            or (plans[subject].sum() > 0
              and (named_next_hour(words, observer, subject) or was_told_on))
          :no_pact | :broken => now < was or now == -highest_level
        }
      }
    }
  }

  // A colony that brought all that it promised, and flew behind none of our ants, did us no harm.
  // Whatever else it released, its word costs no more with us than with those who stayed home.
  claim every observer in 0..colony_count {
    every subject in 0..colony_count {
      if not kept_word(words, subject, plans[subject])
          and (every hour in 0..hour_count {
            plans[subject][hour] >= words[subject].promise.plan()[hour]
          })
          and not flew_behind(plans[subject], plans[observer])
          and faith(answer, words, plans, observer, subject) is not :broken {
        for_plot = if subject == player and informer(answer, plans) is not none { 2 } else { 0 }
        result.levels[observer][subject] >= @levels[observer][subject] - 2 - for_plot
      }
    }
  }

  // The amounts are those under TRUST and PACTS in the game's help.
  claim every observer in 0..colony_count {
    every subject in 0..colony_count {
      was = @levels[observer][subject]
      usual = change_due(was, words, plans, observer, subject)
      change = match faith(answer, words, plans, observer, subject) {
        :no_pact => usual
        :kept => if usual < 0 { 0 } else { usual }
        :broken => -5
      }

      judged = max(-5, min(was + change, 5))
      result.levels[observer][subject]
        == if observer == subject {
          was
        } else if subject == player and informer(answer, plans) is not none {
          max(-5, judged - 2)
        } else {
          judged
        }
    }
  }

  is_plot_told = informer(answer, plans) is not none
  Trust {
    levels: per_colony(observer => per_colony(subject => {
      level = @levels[observer][subject]
      if observer == subject { return level }

      usual = usual_change(level, words, plans, observer, subject)
      judged = level_after(level, usual, faith(answer, words, plans, observer, subject))
      if subject == player and is_plot_told { moved(judged, -told_plot_cost) } else { judged }
    })),
  }
}

// No colony is in two of these circles.
spec fn are_apart(circles: [List<Colony>]) -> Bool {
  every later in 0..circles.size {
    every earlier in 0..later {
      every colony in circles[later] { not circles[earlier].has(colony) }
    }
  }
}

// The circles, strongest first. No colony is in two, and some may be in none.
pub fn Trust.circles(self) -> List<List<Colony>> {
  claim are_apart(result)

  var circles = List<List<Colony>>(), outsiders = copy colonies[..]
  while @strongest_circle(outsiders) is some(circle) {
    invariant every formed in circles {
      every colony in outsiders { not formed.has(colony) }
    }

    outsiders.retain(colony => not circle.has(colony))
    circles.push(circle)
  }

  circles
}

// Tries every group of these colonies. Each bit of `members` says whether one colony is in it.
fn Trust.strongest_circle(self, candidates: [Colony]) -> List<Colony>? {
  claim if result is some(circle) {
    every colony in circle { candidates.has(colony) }
  }

  groups = List.filled_by(
    1 << colony_count,
    members => candidates.filter(colony => (members >> colony) & 1 == 1),
  )
  groups.filter(group => @can_form_circle(group)).max_by(group => @strength(group))
}

// The larger group is the stronger, and then the one with more trust among its members. If those
// tie, the last colony in the `trust` table that's in just one of the groups loses it for its
// group. So no two groups are equally strong.
fn Trust.strength(self, group: [Colony]) -> (Int, Int, Int) {
  warmth = group.sum(a => group.sum(b => @levels[a][b]))

  // Each colony weighs more here than all of those before it together.
  lateness = group.sum(colony => 1 << colony)
  (group.size, warmth, -lateness)
}

fn Trust.can_form_circle(self, group: [Colony]) -> Bool {
  group.size >= 2 and group.all(a => group.all(b => a == b or @levels[a][b] >= circle_level))
}

// The members of this colony's circle, or just itself if it's in none.
pub fn Trust.circle_of(self, colony: Colony) -> List<Colony> {
  claim every circle in @circles() {
    if circle.has(colony) { result == circle }
  }

  @circles().first_where(circle => circle.has(colony)) else [colony]
}

// A speaker keeps its hour from anyone whom it, or a member of its circle, distrusts.
pub fn Trust.shunned_by(self, speaker: Colony) -> [Bool; colony_count] {
  circle = @circle_of(speaker)
  per_colony(listener => circle.any(member => @levels[member][listener] < 0))
}

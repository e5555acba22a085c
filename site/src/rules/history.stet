// What's known about a person's earlier duties and rest, and what's assumed where nothing is.
import ./clock { Minutes, full_week }

// The three things that the interview may ask, in the order that it asks them.
pub type Topic = rest | week | extensions

// Rest and the week's duty are in minutes, and extensions are counted.
pub type Amount = Minutes

// `unknown` means that the question was put, and nobody could answer it. `or_better` is a round
// answer: at least that much rest, or at most that much duty in the week.
pub type Answer = not_asked | unknown | known(Amount) | or_better(Amount)

// Whether asking could turn up something better than what's counted.
pub fn Answer.may_improve(self) -> Bool { self is :not_asked | :or_better(_) }

pub data History {
  rest: Answer = :not_asked,
  week: Answer = :not_asked,
  extensions: Answer = :not_asked,
}

pub fn History.answer(self, topic: Topic) -> Answer {
  match topic {
    :rest => @rest
    :week => @week
    :extensions => @extensions
  }
}

pub fn History.answered(self, topic: Topic, answer: Answer) -> History {
  claim every other: Topic {
    result.answer(other) == if other == topic { answer } else { @answer(other) }
  }

  match topic {
    :rest => History { ..self, rest: answer }
    :week => History { ..self, week: answer }
    :extensions => History { ..self, extensions: answer }
  }
}

// Rest that nobody has vouched for counts as none.
pub fn History.rest_taken(self) -> Minutes {
  if @rest is :known(minutes) | :or_better(minutes) { minutes } else { 0 }
}

// A week that nobody has vouched for counts as worked from end to end.
pub fn History.week_worked(self) -> Minutes {
  if @week is :known(minutes) | :or_better(minutes) { minutes } else { full_week }
}

// What the history records, and the words that explain it.

// Who is doing something, and when.
pub data Act { by: Text, at: Moment }

pub type Happening =
  | shift_started(salesperson: Text)
  | shift_ended(salesperson: Text)
  | arrived(language: Text, is_returning: Bool)

pub data Event { act: Act, what: Happening, visit: Text? = none, customer: Text? = none }

pub fn Happening.kind(self) -> Text {
  match self {
    :shift_started(_) => "shift_started"
    :shift_ended(_) => "shift_ended"
    :arrived(_, _) => "arrived"
  }
}

// Those in whose own history this appears.
pub fn Happening.salespeople(self) -> List<Text> {
  match self {
    :shift_started(name) | :shift_ended(name) => [name]
    :arrived(_, _) => []
  }
}

pub fn Happening.explanation(self) -> Text {
  match self {
    :shift_started(name) => "{name} started a shift, and joined the back of the line."
    :shift_ended(name) => "{name} ended a shift, and left the line."
    :arrived(language, true) => "A returning visitor arrived, speaking {language}."
    :arrived(language, false) => "A new visitor arrived, speaking {language}."
  }
}

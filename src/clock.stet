// Times within one day. They all come from the caller, and no real clock is read.

// Counted from midnight.
pub type Minute = Int where 0 <= it < 1440

// How long a reading is good for, or food may be exposed, in minutes.
pub type TimeLimit = Int where 1 <= it <= 1440

pub data Time { minute: Minute }

pub Time is Shown, FromText {
  misfit = "must be HH:MM, from 00:00 to 23:59"

  fn text(self) -> Text { "{(@minute / 60).zero_pad(2)}:{(@minute % 60).zero_pad(2)}" }

  // Reads exactly HH:MM.
  fn read(text: Str) -> Time? {
    (hours, some(minutes)) = text.cut(':') else return none
    Time { minute: (try two_digits(hours, below: 24)) * 60 + (try two_digits(minutes, below: 60)) }
  }
}

fn two_digits(text: Str, below: Int) -> Int? {
  number = try text.parse_digits(10)
  if text.size == 2 and number < below { Int(number) } else { none }
}

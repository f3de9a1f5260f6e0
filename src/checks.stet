// Judges one check: whether a reading passes, and what it takes to recover from one that didn't.
import json { Json }
import ./clock { Minute, TimeLimit }

pub type Number = Decimal(6)

// What was measured, or the answer to a yes-or-no check.
pub type Value = number(Number) | answer(Bool)
pub Value is Json { tag = :untagged }

// Both ends are included.
pub data Range { min: Number? = none, max: Number? = none }
  where min is not none or max is not none, "needs a min or a max",
    not (min is some(low) and max is some(high) and low > high), "has its min above its max"

// When a failed reading also rules the food unusable.
pub type Spoilage = never_spoils | on_failure | outside(Range)
pub Spoilage is Json { never_spoils as "never" }

// A check with no range asks a question, and passes on a yes.
pub data Limits { range: Range?, spoilage: Spoilage }

pub type Outcome = pass | failure | spoiling_failure

pub type Level = critical | standard | advisory

// It's the latest failed reading, but a milder failure clears neither flag. They stay set until the
// check passes, except that replacing a food clears `is_exposing` on that food's own checks.
pub data Failure { value: Value, has_spoiled_food: Bool, is_exposing: Bool }

// `at` is the time of the latest reading that counted. Whether that's too old isn't kept anywhere,
// as `overdue_since` works it out from the time. A pass that's too old is reported as expired.
pub type Status =
  | skipped
  | passed(at: Minute)
  | failed(at: Minute, failure: Failure)
  // The corrective action is done, and the recheck isn't.
  | corrected(at: Minute, failure: Failure)

pub fn Range.has(self, number: Number) -> Bool {
  claim result
    == not ((@min is some(low) and number < low) or (@max is some(high) and number > high))

  (@min else number) <= number <= (@max else number)
}

pub fn Range.covers(self, inner: Range) -> Bool {
  (@min is none or (inner.min is some(low) and @has(low)))
    and (@max is none or (inner.max is some(high) and @has(high)))
}

// Whether the value is the kind that the check asks for.
pub fn Limits.fits(self, value: Value) -> Bool { (value is :number(_)) == (@range is not none) }

pub fn Limits.judge(self, value: Value) -> Outcome {
  claim (result == :pass) == match value {
    :number(number) => @range is some(range) and range.has(number)
    :answer(is_yes) => @range is none and is_yes
  }

  claim if result != :pass and @spoilage is :on_failure { result == :spoiling_failure }
  claim if @spoilage is :never_spoils { result != :spoiling_failure }
  claim if result != :pass and @spoilage is :outside(safe) and value is :number(number) {
    (result == :failure) == safe.has(number)
  }

  passes = match (@range, value) {
    (some(range), :number(number)) => range.has(number)
    (none, :answer(is_yes)) => is_yes
    else => false
  }

  if passes { return :pass }

  is_food_safe = match @spoilage {
    :never_spoils => true
    :on_failure => false
    :outside(safe) => value is :number(number) and safe.has(number)
  }

  if is_food_safe { :failure } else { :spoiling_failure }
}

// Whether the reading fails on a side where going further would spoil food.
pub fn Limits.exposes(self, value: Value) -> Bool {
  claim result
    == (@range is some(range)
      and @spoilage is :outside(safe)
      and value is :number(number)
      and ((range.max is some(high) and number > high and safe.max is not none)
        or (range.min is some(low) and number < low and safe.min is not none)))
  claim if result { @judge(value) != :pass }

  (some(range), :outside(safe), :number(number)) = (@range, @spoilage, value) else return false
  is_above = number > (range.max else number)
  not range.has(number) and (if is_above { safe.max } else { safe.min }) is not none
}

// Some value that passes, for asking what would follow if the check did.
pub fn Limits.passing_value(self) -> Value {
  claim @judge(result) == :pass

  range = @range else return :answer(true)
  :number(range.min else range.max else panic("a range has an end"))
}

// The failure that still stands, if any.
pub fn Status.failure(self) -> Failure? {
  match self {
    :skipped | :passed(_) => none
    :failed(_, failure) | :corrected(_, failure) => failure
  }
}

pub fn Status.is_spoiling(self) -> Bool { @failure() is some(failure) and failure.has_spoiled_food }
pub fn Status.is_exposing(self) -> Bool { @failure() is some(failure) and failure.is_exposing }

pub fn Status.read_at(self) -> Minute? {
  match self {
    :skipped => none
    :passed(at) | :failed(at, _) | :corrected(at, _) => at
  }
}

// A check is overdue if it's skipped, or its latest reading that counted, passed or failed, is too
// old. This is the minute from which that's been so.
pub fn Status.overdue_since(self, good_for: TimeLimit?, now: Minute) -> Minute? {
  read_at = @read_at() else return 0
  good_until = read_at + (try good_for)
  if now > good_until { good_until + 1 } else { none }
}

// A bad reading always counts. A good one can't undo a failure before the corrective action, and a
// recheck can't stand in for a skipped reading, though it can renew an expired one.
pub fn Status.after_reading(
  self,
  value: Value,
  at: Minute,
  outcome: Outcome,
  exposes: Bool,
  is_recheck: Bool,
) -> Status {
  if outcome != :pass {
    return :failed(at, Failure {
      value,
      has_spoiled_food: outcome == :spoiling_failure or @is_spoiling(),
      is_exposing: exposes or @is_exposing(),
    })
  }

  match self {
    :skipped => if is_recheck { :skipped } else { :passed(at) }
    :failed(_, _) => self
    :passed(_) | :corrected(_, _) => :passed(at)
  }
}

// The action only counts for a failure that came before it.
pub fn Status.after_required_action(self) -> Status {
  if self is :failed(at, failure) { :corrected(at, failure) } else { self }
}

// What was read of the old stock says nothing about the new, but a failure still needs its recheck.
pub fn Status.after_restocking(self) -> Status {
  match self {
    :skipped | :passed(_) => :skipped
    :failed(at, failure) => :failed(at, Failure { ..failure, is_exposing: false })
    :corrected(at, failure) => :corrected(at, Failure { ..failure, is_exposing: false })
  }
}

// Whether a check takes its subject out of service.
pub table stops_service(level: Level, status: Status, is_overdue: Bool) -> Bool {
  :advisory | _                      | _     => false
  :standard | :skipped or :passed(_) | _     => false
  :critical | :passed(_)             | false => false
  _         | _                      | _     => true
}

claim every status: Status {
  every is_overdue: Bool {
    stops_service(:critical, status, is_overdue) == (status is not :passed(_) or is_overdue)
      and stops_service(:standard, status, is_overdue) == (status.failure() is not none)
  }
}

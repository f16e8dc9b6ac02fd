// The whole hours of India's clocks, which begin at half past in UTC.
import error
import time

const offset_minutes = 5 * 60 + 30

// Counted from the start of 1970 in India.
pub data Hour { number: Int }

pub fn Hour.containing(moment: Moment) -> Hour {
  Hour { number: (moment.ms() + offset_minutes * 60_000).floor_div(3_600_000) }
}

pub fn Hour.current() -> Hour { Hour.containing(Clock.now()) }

pub fn Hour.start(self) -> Moment {
  Moment.from_ms(@number * 3_600_000 - offset_minutes * 60_000)
}

pub fn Hour.plus(self, hours: Int) -> Hour { Hour { number: @number + hours } }

pub fn Hour.since(self, earlier: Hour) -> Int { @number - earlier.number }

pub Hour is Shown {
  fn text(self) -> Text {
    time.Timestamp.of(@start()).format_with_offset(offset_minutes)
  }
}

pub Hour is FromText {
  misfit = "must be a whole hour in India, such as 2027-07-01T14:00:00+05:30"

  fn read(text: Str) -> Hour? {
    moment = try time.parse(text)
    hour = Hour.containing(moment)
    if hour.start() == moment { hour } else { none }
  }
}

// ## The hours that a request may name

// For the hour of something that was measured.
pub fn Hour.check_is_past(self, now: Hour) {
  if @since(now) > 0 {
    fail error.bad_request("that hour is in the future", code: "future_hour")
  }

  @check_is_recent(now)
}

// An hour that's over a year old is taken for a slip.
pub fn Hour.check_is_recent(self, now: Hour) {
  if now.since(self) > 366 * 24 {
    fail error.bad_request("that hour is over a year ago", code: "old_hour")
  }
}

// ## Runs of hours

// Some hours in a row. `until` is the first that isn't one of them.
pub data Span { from: Int, until: Int }

pub fn Span.hours(self) -> List<Int> {
  claim result == range_list(@from, @until)

  List.filled_by(@until - @from, at => @from + at)
}

pub spec fn is_rising(hours: [Int]) -> Bool {
  every later in 0..hours.size {
    every earlier in 0..later { hours[earlier] < hours[later] }
  }
}

// The spans have all of these hours and no other. They're in order, with a break between any two.
pub spec fn are_runs_of(runs: [Span], hours: [Int]) -> Bool {
  (every run in runs {
    run.from < run.until and every hour in run.from..run.until { hours.has(hour) }
  })
    and (every hour in hours {
      any run in runs { run.from <= hour < run.until }
    })
    and every later, run in runs {
      every earlier in runs[..later] { earlier.until < run.from }
    }
}

// Joins hours, which have to be in order, into as few spans as will do.
pub fn spans(hours: [Int]) -> List<Span> {
  claim if is_rising(hours) { are_runs_of(result, hours) }

  var joined = List<Span>()
  for at, hour in hours {
    // The hours so far are joined, and the last span ends with the last of them.
    invariant joined.is_empty() == (at == 0)
    invariant if at > 0 { joined[joined.size - 1].until == hours[at - 1] + 1 }
    invariant if is_rising(hours) { are_runs_of(joined, hours[..at]) }

    if joined.last() is some(last) and last.until == hour {
      joined[joined.size - 1].until += 1
    } else {
      joined.push(Span { from: hour, until: hour + 1 })
    }
  }

  joined
}

expect spans([]).is_empty()
expect spans([1, 2, 4]) == [Span { from: 1, until: 3 }, Span { from: 4, until: 5 }]

test "an hour is read in any offset, and shown in India's" {
  hour = Hour.read("2027-06-30T18:30:00Z") else panic("that's midnight in India")
  expect "{hour}" == "2027-07-01T00:00:00+05:30"
  expect Hour.read("2027-07-01T01:00:00+05:30") == hour.plus(1)
  expect Hour.containing(hour.start() - 1ms) == hour.plus(-1)
}

expect Hour.read("2027-07-01T14:00:00Z") is none
expect Hour.read("2027-07-01T14:00:00.001+05:30") is none
expect Hour.read("2027-07-01T14:00:00") is none

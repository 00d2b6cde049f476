// Days, nights and the hours in which hives may travel.
//
// A day is its number since 1970-01-01. A night has the number of the day on whose evening it
// begins. A minute is counted from the start of day 0, on a clock that never changes.
import time

pub const minutes_per_day = 1440
pub const noon = 720

// These stand for "always" and "for good". They're far beyond any date that can be written.
pub const far_past = -(1 << 40)
pub const far_future = 1 << 40

pub const last_writable_day: Int = time.Date { year: 9999, month: 12, day: 31 }.day_number()

// The days or nights from `first` to `last`, including both.
pub data Span { first: Int, last: Int }

pub fn Span.only(day: Int) -> Span { Span { first: day, last: day } }
pub fn Span.is_empty(self) -> Bool { @first > @last }
pub fn Span.has(self, day: Int) -> Bool { @first <= day <= @last }
pub fn Span.covers(self, other: Span) -> Bool { @first <= other.first and other.last <= @last }
pub fn Span.overlaps(self, other: Span) -> Bool { not @intersect(other).is_empty() }

pub fn Span.intersect(self, other: Span) -> Span {
  Span { first: max(@first, other.first), last: min(@last, other.last) }
}

// The nights that touch these days: from the eve of the first to the evening of the last.
pub fn Span.touching_nights(self) -> Span { Span { first: @first - 1, last: @last } }

// The same days, in order, as the fewest spans that hold them.
pub fn merged(spans: [Span]) -> List<Span> {
  var runs = List<Span>()
  for span in spans.sorted_by(each => each.first) {
    if edit runs.last() is some(run) and span.first <= run.last + 1 {
      run.last = max(run.last, span.last)
    } else {
      runs.push(span)
    }
  }

  runs
}

// Minutes since the midnight before a night began, so that 05:00 the next morning is 29:00.
pub type NightTime = Int where noon <= it < noon + minutes_per_day

// Dusk and dawn for a run of nights.
pub data Hours { nights: Span, dusk: NightTime, dawn: NightTime }

pub fn Hours.dusk_on(self, night: Int) -> Int { night * minutes_per_day + @dusk }
pub fn Hours.dawn_on(self, night: Int) -> Int { night * minutes_per_day + @dawn }

// `schedule` is in order of date.
pub fn hours_on(schedule: [Hours], night: Int) -> Hours? {
  hours = try schedule.get(schedule.partition_point(each => each.nights.last < night))
  if hours.nights.has(night) { hours } else { none }
}

// The minutes from `start` to `end`, in one night.
pub data Slot { night: Int, start: Int, end: Int }

// The earliest slot of this length that's all dark, begins no sooner than the minute `ready`, and
// is on one of `nights`. `schedule` is in order of date.
pub fn first_slot(schedule: [Hours], nights: Span, ready: Int, minutes: Int) -> Slot? {
  for hours in schedule[schedule.partition_point(each => each.nights.last < nights.first)..] {
    if hours.nights.first > nights.last { break }
    if minutes > hours.dawn - hours.dusk { continue }
    allowed = hours.nights.intersect(nights)
    night = max(allowed.first, (ready + minutes - hours.dawn).ceil_div(minutes_per_day))
    if night > allowed.last { continue }
    start = max(ready, hours.dusk_on(night))
    return Slot { night, start, end: start + minutes }
  }

  none
}

// Reads HH:MM. A time before noon is on the next morning.
pub fn parse_night_time(text: Str) -> NightTime? {
  (hour_digits, some(minute_digits)) = text.cut(':') else return none
  hour = try hour_digits.parse_digits(10)
  minute = try minute_digits.parse_digits(10)
  if hour > 23 or minute > 59 or minute_digits.size != 2 { return none }
  since_midnight = Int(hour * 60 + minute)
  if since_midnight < noon { since_midnight + minutes_per_day } else { since_midnight }
}

pub fn date_text(day: Int) -> Text { "{time.Date.from_day_number(day)}" }

pub fn clock_text(minute: Int) -> Text {
  since_midnight = minute.floor_mod(minutes_per_day)
  "{(since_midnight / 60).zero_pad(2)}:{(since_midnight % 60).zero_pad(2)}"
}

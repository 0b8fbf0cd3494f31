// When people work, and which times they share.
import time
import zone

pub const chat_length = 30m
pub const days_in_round = 14
const notice = 1h

// A longer one is likely a day by the 12-hour clock, as in 9:00-5:00.
pub const max_night_hours = 14

// A run of days, including both ends.
pub data Period { first: time.Date, last: time.Date } where first <= last

// A stretch of time, up to but not including `end`.
pub data Span { start: Moment, end: Moment }

// A working day by the local clock. If `end` is before `start`, it ends on the next day.
pub data Hours { start: time.TimeOfDay, end: time.TimeOfDay } where is_shift(start, end)

pub type Weekday = mon | tue | wed | thu | fri | sat | sun
pub type Absence = indefinite | during(List<Period>)
pub data Schedule { zone: zone.Zone, hours: Hours, days: List<Weekday>, away: Absence }

// Returns none if the calendar ends before the round does.
pub fn round_from(first: time.Date) -> Period? {
  last = try first.plus_days(days_in_round - 1)
  _ = try last.plus_days(1)  // A night shift on the last day needs a next day to end on.
  Period { first, last }
}

pub fn Period.has(self, day: time.Date) -> Bool { @first <= day <= @last }

pub fn Span.has_chat_at(self, start: Moment) -> Bool {
  claim result == fits([self], start)

  @start <= start and start + chat_length <= @end
}

// Says whether half an hour from `start` is within one of the spans.
pub spec fn fits(spans: [Span], start: Moment) -> Bool {
  any span in spans { span.start <= start and start + 30m <= span.end }
}

// Hours that end when they start would be a night shift of 24 hours.
fn is_shift(start: time.TimeOfDay, end: time.TimeOfDay) -> Bool {
  length = Duration.from_ms(end.ms_since_midnight() - start.ms_since_midnight())
  length > 0s or length + 24h <= 1h * max_night_hours
}

// Reads "09:00-17:00".
pub fn parse_hours(text: Str) -> Hours? {
  (first, rest) = text.cut('-')
  start = try parse_clock(first)
  end = try parse_clock(try rest)
  if is_shift(start, end) { Hours { start, end } } else { none }
}

// Spreadsheets often drop the zero from 09:00.
fn parse_clock(text: Str) -> time.TimeOfDay? {
  clock = text.trim()
  if 4 <= clock.size <= 5 { time.TimeOfDay.parse(clock.pad_start(5, '0')) } else { none }
}

// Reads days and ranges of days, such as "mon-wed fri" or "sun-thu". Blank is Monday to Friday.
pub fn parse_days(text: Str) -> List<Weekday>? {
  if text.is_blank() { return [:mon, :tue, :wed, :thu, :fri] }
  var days = List<Weekday>()
  for word in text.lower_ascii().words() {
    (from, to) = word.cut('-')
    first = Int(try Weekday.from_name(from))
    last = Int(try Weekday.from_name(to else from))
    for step in 0..=(last - first).floor_mod(7) {
      days.push_unique(Weekday.all[(first + step) % 7])
    }
  }

  days
}

// Reads "yes", or dates and ranges of dates, such as "2027-01-11 2027-02-01..2027-02-12".
pub fn parse_absence(text: Str) -> Absence? {
  if text.equals_no_case_ascii("yes") { return :indefinite }
  var periods = List<Period>()
  for word in text.words() { periods.push(try parse_period(word)) }

  :during(periods)
}

// Reads "2027-02-01..2027-02-12", or a single date.
pub fn parse_period(text: Str) -> Period? {
  (from, to) = text.cut_text("..")
  first = try time.Date.parse(from)
  last = try time.Date.parse(to else from)
  if first <= last { Period { first, last } } else { none }
}

fn Schedule.works_on(self, day: time.Date) -> Bool {
  claim result == @is_working_day(day)

  match @away {
    :indefinite => false
    :during(periods) =>
      @days.has(Weekday.all[day.weekday() - 1]) and not periods.any(period => period.has(day))
  }
}

// Where the clocks change, a local time has two readings. Returns the earlier and the later.
fn Schedule.readings(self, date: time.Date, clock: time.TimeOfDay) -> (Moment, Moment) {
  match @zone.to_moment(zone.LocalTime { date, time: clock }) {
    :unique(moment) => (moment, moment)
    :ambiguous(earlier, later) | :skipped(earlier, later) => (earlier, later)
  }
}

// Says whether half an hour from `start` is within the working hours of one of the period's days,
// which is one of this person's weekdays and not a day away.
pub spec fn Schedule.allows_chat(self, period: Period, start: Moment) -> Bool {
  any day: time.Date {
    period.first <= day <= period.last and @is_working_day(day) and @is_within_hours(day, start)
  }
}

spec fn Schedule.is_working_day(self, day: time.Date) -> Bool {
  @away is :during(absences)
    and every absence in absences { day < absence.first or absence.last < day }
    and any weekday in @days { Int(weekday) + 1 == day.weekday() }
}

spec fn Schedule.is_within_hours(self, day: time.Date, start: Moment) -> Bool {
  is_overnight = @hours.end.ms_since_midnight() < @hours.start.ms_since_midnight()
  next_day = day.plus_days(1) else return false
  last_day = if is_overnight { next_day } else { day }
  has_begun = match @zone.to_moment(zone.LocalTime { date: day, time: @hours.start }) {
    :unique(opening) => opening <= start
    :ambiguous(_, opening) | :skipped(_, opening) => opening <= start
  }

  has_begun and match @zone.to_moment(zone.LocalTime { date: last_day, time: @hours.end }) {
    :unique(closing) => start + 30m <= closing
    :ambiguous(closing, _) | :skipped(closing, _) => start + 30m <= closing
  }
}

// Returns the shifts that begin on the period's days and are long enough for a chat, in order.
pub fn Schedule.shifts(self, period: Period) -> List<Span> {
  claim every start: Moment { fits(result, start) == @allows_chat(period, start) }

  claim every shift in result { shift.has_chat_at(shift.start) }

  var shifts = List<Span>()
  days = period.first.through(period.last)
  for done, day in days {
    invariant every start: Moment {
      fits(shifts, start)
        == any past in days[..done] { @is_working_day(past) and @is_within_hours(past, start) }
    }

    if @works_on(day) and @shift_on(day) is some(shift) { shifts.push(shift) }
  }

  shifts
}

fn Schedule.shift_on(self, day: time.Date) -> Span? {
  claim every start: Moment {
    (result is some(shift) and shift.has_chat_at(start)) == @is_within_hours(day, start)
  }

  claim if result is some(shift) { shift.has_chat_at(shift.start) }

  is_overnight = @hours.end.ms_since_midnight() < @hours.start.ms_since_midnight()
  next_day = day.plus_days(1) else panic("a round ends before the calendar does")

  // The narrower reading is inside working hours however the person reads their clock.
  start = @readings(day, @hours.start).1
  end = @readings(if is_overnight { next_day } else { day }, @hours.end).0
  if start + chat_length <= end { Span { start, end } } else { none }
}

// Returns the part that two spans share, if a chat fits in it.
fn overlap(a: Span, b: Span) -> Span? {
  claim every start: Moment {
    (result is some(both) and both.has_chat_at(start))
      == (a.has_chat_at(start) and b.has_chat_at(start))
  }

  claim if result is some(both) { both.has_chat_at(both.start) }

  shared = Span { start: max(a.start, b.start), end: min(a.end, b.end) }
  if shared.has_chat_at(shared.start) { shared } else { none }
}

pub fn have_shared_time(ours: [Span], theirs: [Span]) -> Bool {
  claim result == any start: Moment { fits(ours, start) and fits(theirs, start) }

  ours.any(a => theirs.any(b => overlap(a, b) is not none))
}

// Returns the stretches that are in both lists, and are long enough for a chat.
pub fn shared_time(ours: [Span], theirs: [Span]) -> List<Span> {
  claim every start: Moment {
    fits(result, start) == (fits(ours, start) and fits(theirs, start))
  }

  ours.flat_map(a => theirs.filter_map(b => overlap(a, b)))
}

// Returns what's left of the spans from `earliest` on.
pub fn remaining(spans: [Span], earliest: Moment) -> List<Span> {
  claim every start: Moment {
    fits(result, start) == (fits(spans, start) and start >= earliest)
  }

  spans.filter_map(span => overlap(span, Span { start: earliest, end: span.end }))
}

// Returns the starts of back-to-back chats that fill the spans.
pub fn chat_times(spans: [Span]) -> List<Moment> {
  var times = List<Moment>()
  for span in spans {
    var start = span.start
    while span.has_chat_at(start) {
      times.push(start)
      start += chat_length
    }
  }

  times
}

// Returns the first time on the hour or the half hour that gives people enough notice.
pub fn earliest_chat(now: Moment) -> Moment {
  claim 0s <= result - (now + 1h) < 30m

  (now + notice).round_up(chat_length)
}

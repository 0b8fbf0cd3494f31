import random
import tzdata
import ./drawn
import ./helpers { at, day, fortnight, roster_of }

fn shifts(
  place: Str,
  hours: Str,
  days: Str = "",
  away: Str = "",
  from: Str = "2027-01-11",
) -> List<Span> {
  schedule = Schedule {
    zone: tzdata.load(place) else panic("that's a zone"),
    hours: parse_hours(hours) else panic("those are hours"),
    days: parse_days(days) else panic("those are days"),
    away: parse_absence(away) else panic("that's an absence"),
  }

  schedule.shifts(fortnight(from))
}

fn span(start: Str, end: Str) -> Span { Span { start: at(start), end: at(end) } }

expect fortnight("2027-01-11").last == day("2027-01-24")
expect round_from(day("9999-12-18")) is none
expect parse_hours("9:00 - 17:30") == parse_hours("09:00-17:30")
expect parse_hours(":30-17:00") is none
expect parse_days("Sat-mon wed") == [:sat, :sun, :mon, :wed]

test "the notice is never short of an hour, by however little" {
  expect earliest_chat(at("2027-01-11T09:00")) == at("2027-01-11T10:00")
  expect earliest_chat(at("2027-01-11T09:00") + 1us) == at("2027-01-11T10:30")
}

test "malformed cells are refused" {
  expect parse_hours(each("", "9-17", "09:00", "09:00-09:00", "09:00-25:00", "09:00:30-17:00"))
    is none
  expect parse_days(each("monday", "mon-", "mon,tue")) is none
  expect parse_absence(each("no", "2027-02-30", "2027-01-12..2027-01-11", "2027-01-12..")) is none
}

test "a clock time is read only if it's written like 09:30 or 9:30, and as just that time" {
  var minutes = Map<Text, Int>()
  for minute in 0..24 * 60 {
    minutes["{minute / 60}:{(minute % 60).zero_pad(2)}"] = minute
    minutes["{(minute / 60).zero_pad(2)}:{(minute % 60).zero_pad(2)}"] = minute
  }

  // These are all the texts of up to six of these characters.
  var texts: List<Text> = [""]
  for _ in 0..=6 {
    for text in texts {
      expect parse_clock(text).map(clock => clock.ms_since_midnight() / 60_000) == minutes.get(text)
    }

    texts = texts.flat_map(text => "0249:".char_list().map(c => "{text}{c}"))
  }
}

test "hours are accepted just if they're within one day, or a night of up to 14 hours" {
  clocks = List.filled_by(24 * 60, minute => "{minute / 60}:{(minute % 60).zero_pad(2)}")
  for start in 0..24 * 60 by 15 {
    for length in 0..24 * 60 {
      is_valid = length > 0 and (start + length < 24 * 60 or length <= 14 * 60)
      hours = parse_hours("{clocks[start]}-{clocks[(start + length) % (24 * 60)]}")
      expect (hours is not none) == is_valid
    }
  }
}

test "shifts follow the local clock, and skip days off" {
  expect shifts("UTC", "09:00-17:00").size == 10
  expect shifts("UTC", "09:00-17:00", away: "yes").is_empty()
  expect shifts("UTC", "09:00-09:29").is_empty()
  expect shifts("Asia/Kolkata", "09:00-17:00", "mon tue", "2027-01-01..2027-01-12 2027-01-19")
    == [span("2027-01-18T03:30", "2027-01-18T11:30")]
}

test "a night shift ends on the next day" {
  expect shifts("UTC", "22:00-06:00", "sun")[1] == span("2027-01-24T22:00", "2027-01-25T06:00")
}

test "shifts move when the clocks change during a round" {
  expect shifts("Europe/London", "09:00-17:00", "mon", from: "2027-03-22")
    == [span("2027-03-22T09:00", "2027-03-22T17:00"), span("2027-03-29T08:00", "2027-03-29T16:00")]
}

test "people share time only if a whole chat fits, on the same day" {
  mornings = shifts("UTC", "09:00-12:00", "mon")
  expect chat_times(shared_time(mornings, shifts("UTC", "11:30-17:00")))
    == [at("2027-01-11T11:30"), at("2027-01-18T11:30")]
  expect not have_shared_time(mornings, shifts("UTC", "11:31-17:00"))
  expect not have_shared_time(mornings, shifts("UTC", "09:00-12:00", "tue"))
}

test "Monday in Los Angeles is Tuesday in Sydney" {
  monday = shifts("America/Los_Angeles", "09:00-17:00", "mon")
  expect have_shared_time(monday, shifts("Australia/Sydney", "09:00-17:00", "tue"))
  expect not have_shared_time(monday, shifts("Australia/Sydney", "09:00-17:00", "mon"))
}

test "time that has gone is left out" {
  expect remaining(shifts("UTC", "09:00-12:00", "mon"), at("2027-01-18T11:00"))
    == [span("2027-01-18T11:00", "2027-01-18T12:00")]
}

// Returns the working day that this moment is part of. It reads the person's clock, where `shifts`
// works the other way, from the clock to the moment.
fn working_day_at(schedule: Schedule, moment: Moment) -> time.Date? {
  local = schedule.zone.to_local(moment)
  clock = local.time.ms_since_midnight()
  (from, to) = (schedule.hours.start.ms_since_midnight(), schedule.hours.end.ms_since_midnight())
  is_at_work = if from < to { from <= clock < to } else { clock >= from or clock < to }
  began = if clock < from { try local.date.plus_days(-1) } else { local.date }
  weekday = zone.format("%a", at("{began}T12:00")).lower_ascii()
  :during(absences) = schedule.away else return none
  is_away = absences.any(absence => absence.first.through(absence.last).has(began))
  if is_at_work and not is_away and schedule.days.any(each => each.name == weekday) {
    began
  } else {
    none
  }
}

test "a chat fits in a shift just when the person's own clock says that they're at work" {
  set_time_limit(120s)
  period = fortnight("2027-03-22")
  for seed in 0..150 {
    var rng = random.new(seed)
    schedule = copy roster_of(drawn.unusual_row(edit rng, "a")).people[0].schedule
    found = schedule.shifts(period)
    quarter_hours = List.filled_by(18 * 24 * 4, n => at("2027-03-20T00:00") + 15m * n)
    edges = found.flat_map(shift => [shift.start - 1m, shift.start, shift.end - 29m])
    for start in quarter_hours + edges {
      is_at_work = working_day_at(schedule, start) is some(date)
        and period.has(date)
        and working_day_at(schedule, start + 29m) == date
      fits = found.any(shift => shift.has_chat_at(start))

      // A shift may lose the hour in which the clocks change, but never gains it.
      is_near_change = schedule.zone.offset_at(start - 1h) != schedule.zone.offset_at(start + 90m)
      expect fits == is_at_work or (is_near_change and not fits)
    }
  }
}

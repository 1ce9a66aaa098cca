// When a possession is taken and given back, by the clock on the wall.
import time { Date, TimeOfDay }
import ./words { Rejection }

const ms_per_day = 24 * 60 * 60 * 1000

// An end that's earlier in the day than the start is on the next day.
pub data Hours { date: Date, start: TimeOfDay, end: TimeOfDay }

pub fn parse(date_text: Str, start_text: Str, end_text: Str) -> Hours {
  date = Date.parse(date_text)
    else fail Rejection { reason: "{words.quote(date_text)} isn't a date such as 2027-01-11" }

  hours = Hours { date, start: parse_time(start_text), end: parse_time(end_text) }
  if hours.start == hours.end {
    fail Rejection { reason: "it starts and ends at the same time" }
  }

  hours
}

fn parse_time(text: Str) -> TimeOfDay {
  if text.size == "HH:MM".size and TimeOfDay.parse(text) is some(parsed) { return parsed }
  fail Rejection { reason: "{words.quote(text)} isn't a time from 00:00 to 23:59" }
}

fn Hours.ends_next_day(self) -> Bool { @end.ms_since_midnight() <= @start.ms_since_midnight() }

// In milliseconds since 1970 began.
pub fn Hours.start_ms(self) -> Int { @date.day_number() * ms_per_day + @start.ms_since_midnight() }

pub fn Hours.end_ms(self) -> Int {
  claim 0 < result - @start_ms() <= ms_per_day

  (@date.day_number() + Int(@ends_next_day())) * ms_per_day + @end.ms_since_midnight()
}

// One possession may be taken at the minute when another is given back.
pub fn Hours.overlaps(self, other: Hours) -> Bool {
  claim result == (max(@start_ms(), other.start_ms()) < min(@end_ms(), other.end_ms()))

  @start_ms() < other.end_ms() and other.start_ms() < @end_ms()
}

pub fn Hours.text(self) -> Text {
  "{@date} {clock_text(@start)} to {clock_text(@end)}{if @ends_next_day() { " next day" } else { "" }}"
}

fn clock_text(at: TimeOfDay) -> Text { "{at.hour.zero_pad(2)}:{at.minute.zero_pad(2)}" }

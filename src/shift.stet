// The mine's two shifts, which begin at 06:00 and 18:00 in Western Australia. That's UTC+8 all
// year.
import json { Json }
import time { Date }

const utc_offset = 8h
const day_shift_begins = 6h
const length = 12h

pub type Half = day | night
pub Half is Json

pub type Shift { pub readonly starts: Moment }

// The shift that a moment falls in. The moment of a handover belongs to the new shift.
pub fn Shift.at(moment: Moment) -> Shift {
  skew = utc_offset - day_shift_begins
  Shift { starts: (moment + skew).round_down(length) - skew }
}

// A night shift has the date on which it begins.
pub fn Shift.on(date: Date, half: Half) -> Shift {
  day = Shift { starts: date.start_of_day() + day_shift_begins - utc_offset }
  if half is :day { day } else { day.next() }
}

pub fn Shift.ends(self) -> Moment { @starts + length }
fn Shift.next(self) -> Shift { Shift { starts: @ends() } }
pub fn Shift.date(self) -> Date { time.date(@starts + utc_offset) }

pub fn Shift.half(self) -> Half {
  if self == Shift.on(@date(), :day) { :day } else { :night }
}

// How much of a span of time falls in this shift.
pub fn Shift.overlap(self, from: Moment, to: Moment) -> Duration {
  max(min(to, @ends()) - max(from, @starts), 0s)
}

// The most that may be split. A part for each shift of any span would be work without a limit.
pub const longest_split = 24h

// Shares a span of time among the shifts that it touches. It's empty if the clock has gone back.
pub fn split(from: Moment, to: Moment) -> List<(Shift, Duration)> {
  proved require to - from <= longest_split

  var parts = List<(Shift, Duration)>(), shift = Shift.at(from)
  while shift.overlap(from, to) > 0s {
    parts.push((shift, shift.overlap(from, to)))
    shift = shift.next()
  }

  parts
}

// Time in Chennai, and the hours in which tankers run.
import time { Date }

// India has one time zone, and doesn't change its clocks.
const utc_offset_minutes = 330
const utc_offset = utc_offset_minutes * 1m

const opening_time = 6h
const closing_time = 20h

pub fn local_text(moment: Moment) -> Text {
  time.Timestamp.of(moment.round_down(1s)).format_with_offset(utc_offset_minutes)
}

pub fn date(moment: Moment) -> Date { time.date(moment + utc_offset) }

pub fn opens(day: Date) -> Moment { day.start_of_day() - utc_offset + opening_time }

pub fn closes(day: Date) -> Moment { day.start_of_day() - utc_offset + closing_time }

// The one day that can be booked, which is today until closing time and tomorrow after it.
pub fn current_day(now: Moment) -> Date { time.date(now + utc_offset + (24h - closing_time)) }

// The earliest that a tanker could start a trip.
pub fn next_start(now: Moment) -> Moment { max(now.round_down(1m), opens(current_day(now))) }

// Time in Chennai.
import time

// India has one time zone, and doesn't change its clocks.
const utc_offset_minutes = 330

pub fn local_text(moment: Moment) -> Text {
  time.Timestamp.of(moment.round_down(1s)).format_with_offset(utc_offset_minutes)
}

// What closed periods leave behind: the window, and which pairs have been tried.

part of tuner

// The period that a close at this time has already ended, if that's the latest close.
pub fn Tuner.repeated_period(self, at: Moment) -> read Period? {
  if @beginning?.at == at { @recent.last() } else { none }
}

pub fn Tuner.is_tried(self, level: Int, position: Int) -> Bool {
  proved require @has_pair(level, position)

  @policy.cutoffs[position] <= @tried_up_to(level)
}

fn Tuner.tried_after_close(self, level: Int, end: Moment) -> Duration {
  proved require 0 <= level < @policy.floors.size

  if @beginning is some(began) and began.at < end {
    max(@tried_up_to(level), began.idle_age_at(level))
  } else {
    @tried_up_to(level)
  }
}

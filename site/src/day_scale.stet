// Places days along a chart, as percentages of its width. Each day takes up an equal strip.
import time { Date }
import ../../share/papers { Paper, Version }

const least_days = 16
const least_trips = 3

// It begins with today.
pub type DayScale { today: Date, days: Int }

pub data Bar { left: F64, width: F64 }

// Leaves room for the next few trips, for each version's first day, and for the trip after the last
// of those. The trips come earliest first.
pub fn fit(listed: [Paper], trips: [Date], today: Date) -> DayScale {
  first_days = listed.flat_map(paper => paper.versions.filter_map(it => it.ready_on))
  all_ready = max(today, first_days.max() else today)
  var last = trips.first_where(day => day >= all_ready) else all_ready
  for i, day in trips.filter(day => day >= today) {
    if i < least_trips { last = max(last, day) }
  }

  // The extra quarter keeps the last trip's label inside the chart.
  needed = max(least_days, last.day_number() - today.day_number() + 1)
  DayScale { today, days: needed + needed / 4 }
}

pub fn DayScale.has(self, day: Date) -> Bool { 0 <= @offset(day) < @days }

pub fn DayScale.middle_of(self, day: Date) -> F64 {
  (@edge(@offset(day)) + @edge(@offset(day) + 1)) / 2.0
}

// Returns none if the version isn't valid on any day of the chart.
pub fn DayScale.bar(self, version: Version) -> Bar? {
  left = @edge(@offset(try version.ready_on))
  right = if version.expires_on is some(last) { @edge(@offset(last) + 1) } else { 100.0 }
  if left < right { Bar { left, width: right - left } } else { none }
}

fn DayScale.offset(self, day: Date) -> Int { day.day_number() - @today.day_number() }

fn DayScale.edge(self, offset: Int) -> F64 { F64(offset.clamp(0, @days)) * 100.0 / F64(@days) }

// Draws each version of a paper as a bar over the days that it's valid, and each trip as a line. A
// trip works if its line crosses a bar of every paper.
import icons { Icon }
import locale
import messages
import time { Date }
import ../../share/outlook { Schedule }
import ../../share/papers { Paper, Version }
import ./day_scale
import ./paper_list { Dates, PaperName }

table Say                | text: Literal? {
  legend                 | `Each bar shows when a paper is valid, from today on. Each line is a trip.`
  move                   | `Move to the folder`
  move_named(name: Text) | `Move to the folder: {name}`
  valid(day: Date)       | `Valid on {day, date, medium}`
  not_ready(day: Date)   | `Not ready on {day, date, medium}`
  expired(day: Date)     | `Expired by {day, date, medium}`
}

Say is translated

pub view PaperChart(
  listed: List<Paper>,
  schedule: Schedule,
  chosen: Date?,
  may_move: Bool,
  on.move: Int,
) {
  live scale = day_scale.fit(listed, schedule.trips, schedule.today)
  live trips = schedule.trips.filter(day => @scale.has(day))

  <div class="chart">
    <div class="chart-row">
      <small class="muted">{say(:legend)}</small>
      <div class="track heads">
        for day in @trips key day {
          <span class="trip" class.chosen={chosen == day} style.left="{@scale.middle_of(day)}%">
            <b>{locale.date(day, :month_and_day)}</b>
          </span>
        }
      </div>
    </div>
    for paper in listed {
      <div class="paper" role="group" aria-label={paper.name}>
        for i, version in paper.versions {
          <div class="chart-row">
            <div class="paper-label">
              if i == 0 { <PaperName paper={paper}/> }
              <Dates version={version}/>
              if may_move and paper.folder_id is none {
                <button
                  class="link screen-only"
                  aria-label={say(:move_named(paper.name))}
                  on.click={await on.move(paper.id)}
                >
                  {say(:move)}
                </button>
              }
            </div>
            <div class="track">
              if @scale.bar(version) is some(bar) {
                <span class="bar" style.left="{bar.left}%" style.width="{bar.width}%"></span>
              }
              for day in @trips key day {
                <span
                  class="trip"
                  class.chosen={chosen == day}
                  style.left="{@scale.middle_of(day)}%"
                >
                  // There's nothing to warn of on a day that another version covers.
                  if version.is_valid_on(day) or not paper.is_valid_on(day) {
                    <Mark version={version} day={day}/>
                  }
                </span>
              }
            </div>
          </div>
        }
      </div>
    }
  </div>
}

view Mark(version: Version, day: Date) {
  if version.expires_before(day) {
    <span class="mark expired" role="img" aria-label={say(:expired(day))}>
      <Icon name={icons.x}/>
    </span>
  } else if version.is_ready_by(day) {
    <span class="mark valid" role="img" aria-label={say(:valid(day))}>
      <Icon name={icons.check}/>
    </span>
  } else {
    <span class="mark" role="img" aria-label={say(:not_ready(day))}>
      <Icon name={icons.hourglass}/>
    </span>
  }
}

// The school's calendar. Everyone goes by the date in the village, wherever their device thinks
// that it is.
import time { Date }

// Peru, Ecuador and Colombia keep this time all year.
const behind_utc = 5h

pub fn today(now: Moment) -> Date { time.date(now - behind_utc) }

test "the day changes at midnight in the village" {
  expect "{today(time.parse("2027-03-02T04:59:59Z") else never)}" == "2027-03-01"
  expect "{today(time.parse("2027-03-02T05:00:00Z") else never)}" == "2027-03-02"
}

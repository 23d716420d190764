// Follows the example in README.md, from several starting days. Change the two together.
import test_tabs { css }
import server/scenarios { wait }
import ./main { play }
import ./village { head_teacher, headline_on, march }

test "the example in README.md works on any day" with scenarios, test_tabs {
  play(() => {
    (days_later, trip_day) = each(
      (0, "Monday, March 8, 2027"),
      (27, "Sunday, April 4, 2027"),
      (300, "Sunday, January 2, 2028"),
    )
    wait(days_later * 24h)
    in_weeks = [0, 1, 2, 3].map(weeks => "{march(1).plus_days(days_later + 7 * weeks) else never}")
    tab = head_teacher().open_tab("/?lang=en")

    for target in ["Families", "Add a family"] { tab.click(target) }
    tab.type("Surnames", "Quispe")
    for target in ["Add the family", "Trips"] { tab.click(target) }
    tab.type("Day at the office", in_weeks[1])
    for target in ["Add the trip", "Desk", "New request"] { tab.click(target) }
    tab.type("Family", "Quispe")
    tab.type("Child's full name", "Killa")
    for target in ["Transfer to another school", "Make the request"] { tab.click(target) }

    for target in ["List the papers", "Birth certificate"] { tab.click(target) }
    tab.type("Ready on", in_weeks[0])
    tab.type("Expires on", in_weeks[2])
    tab.click("Save the papers")
    expect headline_on(tab) == "Goes on {trip_day}"

    for target in ["Trips", trip_day, "Move"] { tab.click(target) }
    tab.type("New day", in_weeks[3])
    expect tab.texts(css("#effects p, #effects strong"))
      == ["1 request would change:", "Killa · Transfer to another school"]
    for target in ["Move the trip", "Desk"] { tab.click(target) }
    expect tab.texts(css("#unplaced h2, #unplaced a, #unplaced p"))
      == ["Not on a trip yet", "Killa", "Renew: Birth certificate"]
  })
}

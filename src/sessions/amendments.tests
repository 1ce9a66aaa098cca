// Amending and cancelling a possession at one desk.
import server/scenarios
import ../main { with_week }
import ../samples { book_night, night_heading, railway_line, start_early, start_night, stopped }
import ./driving { expect_session, outcome, type_lines, write_network }

test "a possession is cancelled only after a yes, and the open booking stays open" with scenarios {
  with_week(() => {
    _ = type_lines(book_night + ["confirm", "y", start_early])
    (plan, kept, _) = outcome("week", "")
    (answer, reply) = each(
      ("no", "Night stays in the plan"),
      ("", "Night stays in the plan"),
      ("discard", "Rejected: the line after `cancel` has to be yes or no\n{stopped}"),
    )
    expect type_lines(["cancel night", answer, "# the end"]).stdout
      .ends_with("1. Crane at Relay\nCancel Night? [y/N]\n{reply}\n")
    expect outcome("week", "") == (plan, kept, [])

    expect type_lines(["cancel night", "Y", "plan"]).stdout
      .ends_with("[y/N]\nNight is cancelled\nThe plan is empty\n")
    expect outcome("week", "").1 == kept
  })
}

test "an amendment that changes nothing is kept from one session to the next" with scenarios {
  with_week(() => {
    _ = type_lines([start_night, "confirm", "y", "amend Night"])
    shown = "Amending Night\n{night_heading}\nNo worksites\nNo trains"
    (lines, reply) = each(
      ("discard", "Discarded the changes to Night"[..]),
      ("confirm\ny", "{shown}\nReplace Night in the plan? [y/N]\nNight is amended"[..]),
    )
    expect type_lines([lines]).stdout == "Night is still open from last time\n{reply}\n"
    expect type_lines(["plan Night"]).stdout == "{night_heading}\nNo worksites\nNo trains\n"
  })
}

const monday_from_cotes = """
  Entry limit 12m34ch, far limit 10m00ch, protection distance 220y
  Worksite  Mileage             To entry  To far  To previous    To next
  Drains    11m20ch to 11m30ch     1848y   2200y  -              880y (Relay)
  Relay     10m10ch to 10m60ch     2948y    220y  880y (Drains)  -
  Trains enter at 12m34ch in this order:
    1. Crane at Relay
    2. Tamper at Drains
    3. Hopper at Drains
  """

const monday_without_drains = """
  Possession Monday on "Down Main", 2027-01-10 23:00 to 05:30 next day
  Entry limit 12m34ch, far limit 10m00ch, protection distance 220y
  Worksite  Mileage             To entry  To far  To previous  To next
  Relay     10m10ch to 10m60ch     2948y    220y  -            -
  Trains enter at 12m34ch in this order:
    1. Crane at Relay
  """

const monday_widened = """
  Possession Monday on "Down Main", 2027-01-10 23:00 to 05:30 next day
  Entry limit 12m34ch, far limit 9m70ch, protection distance 440y
  Worksite  Mileage             To entry  To far  To previous  To next
  Relay     10m10ch to 10m60ch     2948y    440y  -            -
  Trains enter at 12m34ch in this order:
    1. Crane at Relay
  """

const tuesday_with_drains = """
  Possession Tuesday on "Down Main", 2027-01-12 23:00 to 05:30 next day
  Entry limit 11m00ch, far limit 13m00ch, protection distance 220y
  Worksite  Mileage             To entry  To far  To previous  To next
  Drains    11m20ch to 11m30ch      440y   2860y  -            -
  """

const wednesday_with_ditch = """
  Possession Wednesday on "Down Main", 2027-01-13 23:00 to 05:30 next day
  Entry limit 10m00ch, far limit 13m00ch, protection distance 440y
  Worksite  Mileage             To entry  To far  To previous  To next
  Ditch     11m20ch to 11m30ch     2200y   2860y  -            -
  """

const thursday_with_drains = """
  Possession Thursday on "Down Main", 2027-01-14 23:00 to 05:30 next day
  Entry limit 10m00ch, far limit 13m00ch, protection distance 440y
  Worksite  Mileage             To entry  To far  To previous  To next
  Drains    11m20ch to 11m30ch     2200y   2860y  -            -
  """

fn book_with_new_limits_and_hours() {
  expect_session(1, """
    > possession Monday "Down Main" 10m 12m 2027-01-11 23:00 05:30
    Possession Monday on "Down Main", 2027-01-11 23:00 to 05:30 next day
    Entry limit 10m00ch, far limit 12m00ch, protection distance 220y
    > worksite Drains 11m20ch 11m30ch
    Worksite  Mileage             To entry  To far  To previous  To next
    Drains    11m20ch to 11m30ch     2200y   1100y  -            -
    > worksite Relay 10m10ch 10m60ch
    Worksite  Mileage             To entry  To far  To previous  To next
    Relay     10m10ch to 10m60ch      220y   2200y  -            880y (Drains)
    > train Crane Relay
    Trains enter at 10m00ch in this order:
      1. Crane at Relay
    > train Tamper Drains
    Trains enter at 10m00ch in this order:
      1. Tamper at Drains
      2. Crane at Relay
    > train Hopper Drains
    Trains enter at 10m00ch in this order:
      1. Tamper at Drains
      2. Hopper at Drains
      3. Crane at Relay
    > limits 11m25ch 10m05ch
    Rejected: Relay: 10m10ch to 10m60ch is 110y from the limit at 10m05ch, and the protection distance is 220y
    > limits 10m 11m25ch
    Rejected: Drains: 11m20ch to 11m30ch isn't inside the possession, which is 10m00ch to 11m25ch
    > hours 2027-01-11 22:00 22:00
    Rejected: it starts and ends at the same time
    > limits Cotes Ashby
    Possession Monday on "Down Main", 2027-01-11 23:00 to 05:30 next day
    {monday_from_cotes}
    > hours 2027-01-11 22:00 05:00
    Possession Monday on "Down Main", 2027-01-11 22:00 to 05:00 next day
    {monday_from_cotes}
    > confirm
    Possession Monday on "Down Main", 2027-01-11 22:00 to 05:00 next day
    {monday_from_cotes}
    Write Monday to the plan? [y/N]
    > yes
    Monday is in the plan
    > possession Tuesday "Down Main" 11m 13m 2027-01-12 23:00 05:30
    Possession Tuesday on "Down Main", 2027-01-12 23:00 to 05:30 next day
    Entry limit 11m00ch, far limit 13m00ch, protection distance 220y
    > reuse Monday Drains
    Worksite  Mileage             To entry  To far  To previous  To next
    Drains    11m20ch to 11m30ch      440y   2860y  -            -
    > train Tamper Drains
    Trains enter at 11m00ch in this order:
      1. Tamper at Drains
    > confirm
    {tuesday_with_drains}
    Drains reuses Drains from Monday
    Trains enter at 11m00ch in this order:
      1. Tamper at Drains
    Write Tuesday to the plan? [y/N]
    > yes
    Tuesday is in the plan
    """)
}

fn leave_an_amendment_open() {
  expect_session(1, """
    > amend monday
    Amending Monday
    Possession Monday on "Down Main", 2027-01-11 22:00 to 05:00 next day
    {monday_from_cotes}
    > reuse Monday Relay Again
    Rejected: Monday can't reuse its own worksites
    > hours 2027-01-12 22:00 05:00
    Rejected: Tuesday already has 11m00ch to 13m00ch, 2027-01-12 23:00 to 05:30 next day
    > hours 2027-01-11 23:30 06:00
    Amending Monday
    Possession Monday on "Down Main", 2027-01-11 23:30 to 06:00 next day
    {monday_from_cotes}
    > plan
    Possession  Line       Mileage             Hours                               Worksites
    Monday      Down Main  10m00ch to 12m34ch  2027-01-11 22:00 to 05:00 next day  Drains, Relay
    Tuesday     Down Main  11m00ch to 13m00ch  2027-01-12 23:00 to 05:30 next day  Drains
    > amend Tuesday
    Rejected: Monday is still open; confirm or discard it
    Stopped: the rest of the input wasn't run
    > discard
    """)
}

fn amend_twice_at_another_desk() {
  expect_session(
    0,
    """
      > amend Monday
      Amending Monday
      Possession Monday on "Down Main", 2027-01-11 22:00 to 05:00 next day
      {monday_from_cotes}
      > hours 2027-01-10 23:00 05:30
      Amending Monday
      Possession Monday on "Down Main", 2027-01-10 23:00 to 05:30 next day
      {monday_from_cotes}
      > confirm
      Amending Monday
      Possession Monday on "Down Main", 2027-01-10 23:00 to 05:30 next day
      {monday_from_cotes}
      Replace Monday in the plan? [y/N]
      > yes
      Monday is amended
      > plan Tuesday
      {tuesday_with_drains}
      Drains reuses Drains from Monday
      Trains enter at 11m00ch in this order:
        1. Tamper at Drains
      > amend Monday
      Amending Monday
      Possession Monday on "Down Main", 2027-01-10 23:00 to 05:30 next day
      {monday_from_cotes}
      > remove train Tamper
      Removed train Tamper
      > remove train Hopper
      Removed train Hopper
      > remove worksite Drains
      Removed worksite Drains
      > confirm
      Amending Monday
      {monday_without_drains}
      Tuesday will keep Drains as its own
      Replace Monday in the plan? [y/N]
      > no
      Monday isn't confirmed, and is still open
      > plan Tuesday
      {tuesday_with_drains}
      Drains reuses Drains from Monday
      Trains enter at 11m00ch in this order:
        1. Tamper at Drains
      > confirm
      Amending Monday
      {monday_without_drains}
      Tuesday will keep Drains as its own
      Replace Monday in the plan? [y/N]
      > yes
      Monday is amended
      > plan Tuesday
      {tuesday_with_drains}
      Trains enter at 11m00ch in this order:
        1. Tamper at Drains
      """,
    "week --desk ann",
  )
}

fn find_the_amendment_overtaken() {
  expect_session(1, """
    Monday is still open from last time
    > confirm
    Rejected: Monday has been amended or cancelled since it was shown
    > yes
    Rejected: there's no command called yes
    > show
    Amending Monday
    Possession Monday on "Down Main", 2027-01-11 23:30 to 06:00 next day
    {monday_from_cotes}
    > discard
    Discarded the changes to Monday
    > plan
    Possession  Line       Mileage             Hours                               Worksites
    Monday      Down Main  10m00ch to 12m34ch  2027-01-10 23:00 to 05:30 next day  Relay
    Tuesday     Down Main  11m00ch to 13m00ch  2027-01-12 23:00 to 05:30 next day  Drains
    """)
}

fn mend_a_warning() {
  expect_session(1, """
    > plan
    Possession  Line       Mileage             Hours                               Worksites
    Monday      Down Main  10m00ch to 12m34ch  2027-01-10 23:00 to 05:30 next day  Relay
    Tuesday     Down Main  11m00ch to 13m00ch  2027-01-12 23:00 to 05:30 next day  Drains
    Warning: Monday no longer fits the network: the protection distance is now 440y, and Relay is nearer than that to a limit
    > amend Monday
    Amending Monday
    {monday_without_drains}
    > confirm
    Rejected: the protection distance is now 440y, and Relay is nearer than that to a limit
    > limits Cotes 9m70ch1y
    Rejected: Relay: 10m10ch to 10m60ch is 439y from the limit at 9m70ch1y, and the protection distance is 440y
    > limits Cotes 9m70ch
    Amending Monday
    {monday_widened}
    > confirm
    Amending Monday
    {monday_widened}
    Replace Monday in the plan? [y/N]
    > yes
    Monday is amended
    > plan
    Possession  Line       Mileage             Hours                               Worksites
    Monday      Down Main  9m70ch to 12m34ch   2027-01-10 23:00 to 05:30 next day  Relay
    Tuesday     Down Main  11m00ch to 13m00ch  2027-01-12 23:00 to 05:30 next day  Drains
    """)
}

fn cancel_a_reused_possession() {
  expect_session(0, """
    > possession Wednesday "Down Main" 10m 13m 2027-01-13 23:00 05:30
    Possession Wednesday on "Down Main", 2027-01-13 23:00 to 05:30 next day
    Entry limit 10m00ch, far limit 13m00ch, protection distance 440y
    > reuse Tuesday Drains Ditch
    Worksite  Mileage             To entry  To far  To previous  To next
    Ditch     11m20ch to 11m30ch     2200y   2860y  -            -
    > confirm
    {wednesday_with_ditch}
    Ditch reuses Drains from Tuesday
    No trains
    Write Wednesday to the plan? [y/N]
    > yes
    Wednesday is in the plan
    > possession Thursday "Down Main" 10m 13m 2027-01-14 23:00 05:30
    Possession Thursday on "Down Main", 2027-01-14 23:00 to 05:30 next day
    Entry limit 10m00ch, far limit 13m00ch, protection distance 440y
    > reuse Tuesday Drains
    Worksite  Mileage             To entry  To far  To previous  To next
    Drains    11m20ch to 11m30ch     2200y   2860y  -            -
    > cancel Tuesday
    {tuesday_with_drains}
    Trains enter at 11m00ch in this order:
      1. Tamper at Drains
    Wednesday will keep Ditch as its own
    Cancel Tuesday? [y/N]
    > no
    Tuesday stays in the plan
    > cancel Tuesday
    {tuesday_with_drains}
    Trains enter at 11m00ch in this order:
      1. Tamper at Drains
    Wednesday will keep Ditch as its own
    Cancel Tuesday? [y/N]
    > yes
    Tuesday is cancelled
    > confirm
    {thursday_with_drains}
    No trains
    Write Thursday to the plan? [y/N]
    > yes
    Thursday is in the plan
    > possession Tuesday "Down Main" 11m 13m 2027-01-12 23:00 05:30
    Possession Tuesday on "Down Main", 2027-01-12 23:00 to 05:30 next day
    Entry limit 11m00ch, far limit 13m00ch, protection distance 440y
    > worksite Drains 11m20ch 11m30ch
    Worksite  Mileage             To entry  To far  To previous  To next
    Drains    11m20ch to 11m30ch      440y   2860y  -            -
    > confirm
    Possession Tuesday on "Down Main", 2027-01-12 23:00 to 05:30 next day
    Entry limit 11m00ch, far limit 13m00ch, protection distance 440y
    Worksite  Mileage             To entry  To far  To previous  To next
    Drains    11m20ch to 11m30ch      440y   2860y  -            -
    No trains
    Write Tuesday to the plan? [y/N]
    > yes
    Tuesday is in the plan
    > plan Wednesday
    {wednesday_with_ditch}
    No trains
    """)
}

fn cancel_without_an_answer() {
  expect_session(1, """
    > limits 10m 12m
    Rejected: no booking is open; start one with `possession`
    > cancel Friday
    Rejected: there's no confirmed possession called Friday
    > cancel Monday
    {monday_widened}
    Cancel Monday? [y/N]
    > cancel Tuesday
    Rejected: the line after `cancel` has to be yes or no
    Stopped: the rest of the input wasn't run
    > yes
    """)
}

fn misspell_possession() {
  expect_session(1, """
    > plan
    Possession  Line       Mileage             Hours                               Worksites
    Monday      Down Main  9m70ch to 12m34ch   2027-01-10 23:00 to 05:30 next day  Relay
    Tuesday     Down Main  11m00ch to 13m00ch  2027-01-12 23:00 to 05:30 next day  Drains
    Wednesday   Down Main  10m00ch to 13m00ch  2027-01-13 23:00 to 05:30 next day  Ditch
    Thursday    Down Main  10m00ch to 13m00ch  2027-01-14 23:00 to 05:30 next day  Drains
    > amend Thursday
    Amending Thursday
    {thursday_with_drains}
    No trains
    > posession Friday "Down Main" 10m 13m 2027-01-15 23:00 05:30
    Rejected: there's no command called posession (did you mean possession?)
    Stopped: the rest of the input wasn't run
    > worksite Fence 12m 12m10ch
    > confirm
    > yes
    """)
}

test "a week of amendments and cancellations, session by session" with scenarios {
  with_week(() => {
    write_network(railway_line())
    book_with_new_limits_and_hours()
    leave_an_amendment_open()
    amend_twice_at_another_desk()
    find_the_amendment_overtaken()

    write_network(railway_line(protection: "440y"))
    mend_a_warning()
    cancel_a_reused_possession()
    cancel_without_an_answer()
    misspell_possession()
  })
}

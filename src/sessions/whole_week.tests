// One week at two desks, with all that they print. It has trains that can't be ordered, links that
// hold a move back, lookups, and a network file that grows.
import server/scenarios { CommandResult }
import ../main { with_week }
import ../samples { monday_heading, railway_line }
import ./driving { expect_session, type_lines, write_network }

const rails_then_crane = """
  Trains enter at 10m00ch in this order:
    1. Rails at Relay and Fence
    2. Crane at Relay
  """

const tuesday_heading = """
  Possession Tuesday on "Down Main", 2027-01-12 23:00 to 05:30 next day
  Entry limit 15m00ch, far limit 10m00ch, protection distance 220y
  """

const monday_as_booked = """
  {monday_heading("15m00ch")}
  Worksite  Mileage             To entry  To far  To previous     To next
  Relay     11m00ch to 11m20ch     1760y   6600y  -               1320y (Drains)
  Drains    12m00ch to 12m20ch     3520y   4840y  1320y (Relay)   1320y (Fence)
  Fence     13m00ch to 13m20ch     5280y   3080y  1320y (Drains)  -
  {rails_then_crane}
  """

const drains_before_relay = """
  {monday_heading("15m00ch")}
  Worksite  Mileage             To entry  To far  To previous    To next
  Drains    10m20ch to 10m40ch      440y   7920y  -              880y (Relay)
  Relay     11m00ch to 11m20ch     1760y   6600y  880y (Drains)  3080y (Fence)
  Fence     13m00ch to 13m20ch     5280y   3080y  3080y (Relay)  -
  {rails_then_crane}
    3. Tamper at Drains
  """

const drains_lengthened = """
  {monday_heading("15m00ch")}
  Worksite  Mileage             To entry  To far  To previous    To next
  Drains    10m20ch to 10m50ch      440y   7700y  -              660y (Relay)
  Relay     11m00ch to 11m20ch     1760y   6600y  660y (Drains)  3080y (Fence)
  Fence     13m00ch to 13m20ch     5280y   3080y  3080y (Relay)  -
  {rails_then_crane}
    3. Tamper at Drains
  """

const tuesday_after_following = """
  {tuesday_heading}
  Worksite  Mileage             To entry  To far  To previous   To next
  Gate      13m00ch to 13m20ch     3080y   5280y  -             4180y (Drains)
  Drains    10m20ch to 10m50ch     7700y    440y  4180y (Gate)  -
  Gate reuses Fence from Monday
  Drains reuses Drains from Monday
  No trains
  """

fn book_around_rejections() {
  expect_session(1, """
    > rejected
    Nothing has been rejected
    > # Monday's relaying
    > possession Monday "Down Main" Ashby Meadow 2027-01-11 23:00 05:30
    {monday_heading("15m00ch")}
    > worksite Relay 11m00ch 11m20ch
    Worksite  Mileage             To entry  To far  To previous  To next
    Relay     11m00ch to 11m20ch     1760y   6600y  -            -
    > worksite Drains 12m00ch 12m20ch
    Worksite  Mileage             To entry  To far  To previous    To next
    Drains    12m00ch to 12m20ch     3520y   4840y  1320y (Relay)  -
    > train Rails Relay
    Trains enter at 10m00ch in this order:
      1. Rails at Relay
    > worksite Fence 13m 13m20ch Rails
    Worksite  Mileage             To entry  To far  To previous     To next
    Fence     13m00ch to 13m20ch     5280y   3080y  1320y (Drains)  -
    Trains enter at 10m00ch in this order:
      1. Rails at Relay and Fence
    > train Tamper Drains
    Rejected: there's no entry order for Tamper at Drains with Rails at Relay and Fence: the second one in would have to pass through a worksite that the first occupies
    > remove worksite Relay
    Rejected: Rails works there; remove that train first
    > train RAILS Drains
    Rejected: there's already a train called Rails
    > train Crane Relay
    {rails_then_crane}
    > rejected
    1. train Tamper Drains
       there's no entry order for Tamper at Drains with Rails at Relay and Fence: the second one in would have to pass through a worksite that the first occupies
    2. remove worksite Relay
       Rails works there; remove that train first
    3. train RAILS Drains
       there's already a train called Rails
    > confirm
    {monday_as_booked}
    Write Monday to the plan? [y/N]
    > yes
    Monday is in the plan
    > quit
    > plan
    """)
}

fn move_past_other_trains() {
  expect_session(1, """
    > amend Monday
    Amending Monday
    {monday_as_booked}
    > move Drains 14m00ch 14m20ch
    Amending Monday
    {monday_heading("15m00ch")}
    Worksite  Mileage             To entry  To far  To previous    To next
    Relay     11m00ch to 11m20ch     1760y   6600y  -              3080y (Fence)
    Fence     13m00ch to 13m20ch     5280y   3080y  3080y (Relay)  1320y (Drains)
    Drains    14m00ch to 14m20ch     7040y   1320y  1320y (Fence)  -
    {rails_then_crane}
    > train Tamper Drains
    Trains enter at 10m00ch in this order:
      1. Tamper at Drains
      2. Rails at Relay and Fence
      3. Crane at Relay
    > move Drains 12m 12m20ch
    Rejected: there's no entry order for Rails at Relay and Fence with Tamper at Drains: the second one in would have to pass through a worksite that the first occupies
    > move Drains 10m20ch 10m40ch
    Amending Monday
    {drains_before_relay}
    > confirm
    Amending Monday
    {drains_before_relay}
    Replace Monday in the plan? [y/N]
    > yes
    Monday is amended
    """)
}

fn reuse_at_another_desk() {
  expect_session(
    1,
    """
      > possession Tuesday "Down Main" Meadow Ashby 2027-01-12 23:00 05:30
      {tuesday_heading}
      > reuse Monday Drains
      Worksite  Mileage             To entry  To far  To previous  To next
      Drains    10m20ch to 10m40ch     7920y    440y  -            -
      > reuse monday fence Gate
      Worksite  Mileage             To entry  To far  To previous  To next
      Gate      13m00ch to 13m20ch     3080y   5280y  -            4400y (Drains)
      > move Gate 13m 13m21ch
      Rejected: Gate reuses Fence from Monday, so it has to be at 13m00ch to 13m20ch
      """,
    "week --desk ann",
  )
}

fn move_an_original() {
  expect_session(0, """
    > amend Monday
    Amending Monday
    {drains_before_relay}
    > move Drains 10m20ch 10m50ch
    Amending Monday
    {drains_lengthened}
    > confirm
    Amending Monday
    {drains_lengthened}
    Replace Monday in the plan? [y/N]
    > yes
    Monday is amended
    """)
}

fn follow_the_original() {
  expect_session(
    1,
    """
      Tuesday is still open from last time
      > show
      {tuesday_heading}
      Worksite  Mileage             To entry  To far  To previous   To next
      Gate      13m00ch to 13m20ch     3080y   5280y  -             4400y (Drains)
      Drains    10m20ch to 10m40ch     7920y    440y  4400y (Gate)  -
      Gate reuses Fence from Monday
      Drains reuses Drains from Monday, which has moved to 10m20ch to 10m50ch
      No trains
      > confirm
      Rejected: Drains reuses Drains from Monday, so it has to be at 10m20ch to 10m50ch
      > move Drains 10m20ch 10m50ch
      {tuesday_after_following}
      > confirm
      {tuesday_after_following}
      Write Tuesday to the plan? [y/N]
      > yes
      Tuesday is in the plan
      > amend Monday
      Amending Monday
      {drains_lengthened}
      > move Fence 13m 13m21ch
      Rejected: Fence is reused by Tuesday, so it has to be at 13m00ch to 13m20ch
      > discard
      Discarded the changes to Monday
      """,
    "week --desk ann",
  )
}

fn start_on_the_branch() {
  expect_session(1, """
    > possession Stone ?
    "Down Main"
    Branch
    > possession Stone branch ml?
    "Mill Lane"
    > possession Stone Branch zz?
    No name fits there
    > possession Stone Bran Ashby Quarry 2027-01-13 01:00 04:00
    Rejected: there's no line called Bran (did you mean Branch?)
    > possession Stone Branch Ashby "Mill Lane 2027-01-13 01:00 04:00
    Rejected: a closing quote is missing
    > possession Stone Branch Ashby Quarry 2027-02-29 01:00 04:00
    Rejected: 2027-02-29 isn't a date such as 2027-01-11
    > possession Stone Branch Ashby Quarry 2027-01-13 01:00 24:00
    Rejected: 24:00 isn't a time from 00:00 to 23:59
    > possession MONDAY Branch Ashby Quarry 2027-01-13 01:00 04:00
    Rejected: there's already a confirmed possession called Monday
    > possession Stone Branch Ashby Quarry 2027-01-13 01:00 04:00
    Possession Stone on Branch, 2027-01-13 01:00 to 04:00
    Entry limit 0m00ch, far limit 2m40ch, protection distance 110y
    > reuse Monday Relay
    Rejected: Relay is on another line, "Down Main"
    > worksite Bridge "Mill Lane" Ashby+110y
    Worksite  Mileage           To entry  To far  To previous  To next
    Bridge    0m05ch to 1m15ch      110y   2310y  -            -
    """)
}

fn mend_a_kept_booking() {
  expect_session(1, """
    Stone is still open from last time, but can't be confirmed as it is: the protection distance is now 111y, and Bridge is nearer than that to a limit
    > confirm
    Rejected: the protection distance is now 111y, and Bridge is nearer than that to a limit
    > remove worksite Bridge
    Removed worksite Bridge
    > show
    Possession Stone on Branch, 2027-01-13 01:00 to 04:00
    Entry limit 0m00ch, far limit 2m40ch, protection distance 111y
    No worksites
    No trains
    """)
}

fn with_branch(protection: Str, more_markers: [Str] = []) -> Text {
  markers: [Str] = ["Ashby 0m00ch", `"Mill Lane" 1m15ch`, "Quarry 2m40ch"]
  railway_line() + railway_line("Branch", protection, markers + more_markers)
}

test "a week of trains, links and lookups, session by session" with scenarios {
  with_week(() => {
    write_network(railway_line())
    book_around_rejections()
    move_past_other_trains()
    reuse_at_another_desk()
    move_an_original()
    follow_the_original()

    write_network(with_branch("110y"))
    start_on_the_branch()

    write_network(with_branch("111y"))
    mend_a_kept_booking()

    write_network(with_branch("111y", ["2M 2m00ch"]))
    expect type_lines(["plan"]) == CommandResult {
      exit_code: 2,
      stderr: "desk: network.txt: line 10: the name 2M would be mistaken for a mileage\n",
    }
  })
}

// Moving worksites, in a new booking and in an amendment.
import server/scenarios { read_file }
import ../main { with_week }
import ../samples { monday_heading, railway_line }
import ./driving { expect_session, write_network }

const tamper_then_crane = """
  Trains enter at 10m00ch in this order:
    1. Tamper at Drains
    2. Crane at Relay
  """

const after_first_survey = """
  {monday_heading("12m34ch")}
  Worksite  Mileage             To entry  To far  To previous    To next
  Relay     10m10ch to 10m40ch      220y   3388y  -              1430y (Drains)
  Drains    11m25ch to 11m45ch     2310y   1518y  1430y (Relay)  -
  {tamper_then_crane}
  """

const after_second_survey = """
  {monday_heading("12m34ch")}
  Worksite  Mileage             To entry  To far  To previous  To next
  Relay     10m10ch to 10m40ch      220y   3388y  -            0y (Drains)
  Drains    10m40ch to 12m24ch      880y    220y  0y (Relay)   -
  {tamper_then_crane}
  """

fn move_in_a_new_booking() {
  expect_session(0, """
    > possession Monday "Down Main" Ashby Cotes 2027-01-11 23:00 05:30
    {monday_heading("12m34ch")}
    > worksite Relay Ashby+220y 10m60ch
    Worksite  Mileage             To entry  To far  To previous  To next
    Relay     10m10ch to 10m60ch      220y   2948y  -            -
    > worksite Drains 11m20ch 11m30ch
    Worksite  Mileage             To entry  To far  To previous   To next
    Drains    11m20ch to 11m30ch     2200y   1848y  880y (Relay)  -
    > train Crane Relay
    Trains enter at 10m00ch in this order:
      1. Crane at Relay
    > train Tamper Drains
    {tamper_then_crane}
    > move drains 11m25ch 11m45ch
    {monday_heading("12m34ch")}
    Worksite  Mileage             To entry  To far  To previous   To next
    Relay     10m10ch to 10m60ch      220y   2948y  -             990y (Drains)
    Drains    11m25ch to 11m45ch     2310y   1518y  990y (Relay)  -
    {tamper_then_crane}
    > move Relay Ashby+40ch Ashby+220y
    {after_first_survey}
    > move Relay 10m10ch 10m40ch
    {after_first_survey}
    """)
}

fn try_moves_that_cant_be_made() {
  kept = read_file("week/desks/main/booking.json")
  expect_session(1, """
    Monday is still open from last time
    > # The moves were kept, and none of these changes anything.
    > move Drain 11m 16m
    Rejected: there's no worksite called Drain (did you mean Drains?)
    > move Drains 11m 16m
    Rejected: 16m is beyond the end of "Down Main"
    > move Drains 11m 11m80ch
    Rejected: 11m80ch isn't a mileage: a mile has 80 chains
    > move Drains 11m 11m
    Rejected: its two ends are at the same mileage
    > move Drains 12m 13m
    Rejected: 12m00ch to 13m00ch isn't inside the possession, which is 10m00ch to 12m34ch
    > move Drains 12m Cotes-219y
    Rejected: 12m00ch to 12m24ch1y is 219y from the limit at 12m34ch, and the protection distance is 220y
    > move Drains 10m39ch21y 11m
    Rejected: 10m39ch21y to 11m00ch overlaps Relay, which is 10m10ch to 10m40ch
    > move Drains 11m
    Rejected: expected `move WORKSITE FROM TO`
    > show
    {after_first_survey}
    """)
  expect read_file("week/desks/main/booking.json") == kept
}

fn look_up_a_move_and_confirm_it() {
  expect_session(0, """
    Monday is still open from last time
    > move dr?
    Drains
    > move Drains ash?
    Ashby
    > move Drains Ashby+40ch cot?
    Cotes
    > move Drains Ashby+40ch Cotes-220y
    {after_second_survey}
    > confirm
    {after_second_survey}
    Write Monday to the plan? [y/N]
    > yes
    Monday is in the plan
    """)
}

fn discard_a_move_in_an_amendment() {
  expect_session(1, """
    > move Relay 10m20ch 10m30ch
    Rejected: no booking is open; start one with `possession`
    > amend Monday
    Amending Monday
    {after_second_survey}
    > move Relay 10m20ch 10m30ch
    Amending Monday
    {monday_heading("12m34ch")}
    Worksite  Mileage             To entry  To far  To previous   To next
    Relay     10m20ch to 10m30ch      440y   3608y  -             220y (Drains)
    Drains    10m40ch to 12m24ch      880y    220y  220y (Relay)  -
    {tamper_then_crane}
    > plan Monday
    {after_second_survey}
    > discard
    Discarded the changes to Monday
    > plan Monday
    {after_second_survey}
    """)
}

fn clear_a_warning_by_moves() {
  cleared = """
    Amending Monday
    {monday_heading("12m34ch", "330y")}
    Worksite  Mileage             To entry  To far  To previous  To next
    Relay     10m15ch to 10m40ch      330y   3388y  -            0y (Drains)
    Drains    10m40ch to 12m19ch      880y    330y  0y (Relay)   -
    {tamper_then_crane}
    """
  expect_session(1, """
    > amend Monday
    Amending Monday
    {after_second_survey}
    > move Relay Ashby+329y 10m40ch
    Rejected: 10m14ch21y to 10m40ch is 329y from the limit at 10m00ch, and the protection distance is 330y
    > move Relay Ashby+330y 10m40ch
    Amending Monday
    {monday_heading("12m34ch")}
    Worksite  Mileage             To entry  To far  To previous  To next
    Relay     10m15ch to 10m40ch      330y   3388y  -            0y (Drains)
    Drains    10m40ch to 12m24ch      880y    220y  0y (Relay)   -
    {tamper_then_crane}
    > move Drains 10m40ch Cotes-330y
    {cleared}
    > confirm
    {cleared}
    Replace Monday in the plan? [y/N]
    > yes
    Monday is amended
    > plan
    Possession  Line       Mileage             Hours                               Worksites
    Monday      Down Main  10m00ch to 12m34ch  2027-01-11 23:00 to 05:30 next day  Relay, Drains
    """)
}

fn move_past_a_neighbor() {
  heading = """
    Possession Tuesday on "Down Main", 2027-01-12 23:00 to 05:30 next day
    Entry limit 15m00ch, far limit 10m00ch, protection distance 330y
    """
  moved = """
    {heading}
    Worksite  Mileage             To entry  To far  To previous     To next
    Bridge    12m00ch to 12m20ch     4840y   3520y  -               1540y (Fence)
    Fence     11m00ch to 11m10ch     6820y   1760y  1540y (Bridge)  -
    No trains
    """
  expect_session(0, """
    > possession Tuesday "Down Main" Meadow Ashby 2027-01-12 23:00 05:30
    {heading}
    > worksite Fence 14m 14m10ch
    Worksite  Mileage             To entry  To far  To previous  To next
    Fence     14m00ch to 14m10ch     1540y   7040y  -            -
    > worksite Bridge 12m 12m20ch
    Worksite  Mileage             To entry  To far  To previous    To next
    Bridge    12m00ch to 12m20ch     4840y   3520y  3080y (Fence)  -
    > move Fence 11m 11m10ch
    {moved}
    > confirm
    {moved}
    Write Tuesday to the plan? [y/N]
    > yes
    Tuesday is in the plan
    > plan
    Possession  Line       Mileage             Hours                               Worksites
    Monday      Down Main  10m00ch to 12m34ch  2027-01-11 23:00 to 05:30 next day  Relay, Drains
    Tuesday     Down Main  10m00ch to 15m00ch  2027-01-12 23:00 to 05:30 next day  Bridge, Fence
    """)
}

test "a week of moves, session by session" with scenarios {
  with_week(() => {
    write_network(railway_line())
    move_in_a_new_booking()
    try_moves_that_cant_be_made()
    look_up_a_move_and_confirm_it()
    discard_a_move_in_an_amendment()

    write_network(railway_line(protection: "330y"))
    clear_a_warning_by_moves()
    move_past_a_neighbor()
  })
}

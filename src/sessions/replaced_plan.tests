// Work that's open at a desk when the plan's file is replaced by hand.
import server/scenarios { read_file, start_command, write_file }
import ../main { with_week }
import ../samples { monday_heading, railway_line, start_monday, start_tuesday }
import ./driving { expect_session, send, type_lines, write_network }
import ./network_changes { carry_on_after_a_change_of_case, tuesday_heading }

const confirm_monday = "{start_monday("15m00ch")}\nworksite Relay 11m 12m\nconfirm\nyes"

// Replaces the plan with one that has just this possession on Down Main, with one worksite.
fn replace_plan(name: Str, date: Str, start: Str, site: Str, mile: Int, is_amended: Bool) {
  hours = "\{\"date\":\"{date}\",\"start\":\"{start}:00\",\"end\":\"05:30:00\"}"
  stretch = "\{\"low\":{mile * 1760},\"high\":{(mile + 1) * 1760}}"
  write_file(
    "week/plan.json",
    """
      \{"bookings":[[[[0,0],\{
        "possession":\{"name":"{name}","line":"Down Main","limits":\{"entry":17600,"far":26400},
          "hours":{hours},"protection":220},
        "worksites":[[[[0,0],\{"name":"{site}","stretch":{stretch}}]],[]],"trains":[]}]],[]],
      "past_order":[],"amended_at":[{if is_amended { `[[0,0],["main"]]` } else { "" }}]}
      """,
  )
}

const relay_at_11m = """
  Worksite  Mileage             To entry  To far  To previous  To next
  Relay     11m00ch to 12m00ch     1760y   5280y  -            -
  """

const relay_at_13m = """
  Worksite  Mileage             To entry  To far  To previous  To next
  Relay     13m00ch to 14m00ch     5280y   1760y  -            -
  """

const only_friday = """
  Possession  Line       Mileage             Hours                               Worksites
  Friday      Down Main  10m00ch to 15m00ch  2027-01-15 23:00 to 05:30 next day  Fence
  """

const relay_has_no_original = "Rejected: Relay is reused from a worksite that isn't in the plan"

test "a worksite isn't linked to another that a replaced plan has in its original's place"
    with scenarios {
  with_week(() => {
    write_network(railway_line())
    expect type_lines([confirm_monday, start_tuesday, "reuse Monday Relay"]).exit_code == 0
    replace_plan("Friday", "2027-01-15", "23:00", "Fence", 13, is_amended: true)
    expect_session(1, """
      Tuesday is still open from last time
      > show
      {tuesday_heading}
      {relay_at_11m}
      No trains
      > confirm
      {relay_has_no_original}
      > move Relay 13m 14m
      {tuesday_heading}
      {relay_at_13m}
      No trains
      > confirm
      {relay_has_no_original}
      > plan
      {only_friday}
      """)

    replace_plan("Friday", "2027-01-15", "23:00", "Fence", 11, is_amended: false)
    expect_session(1, """
      Tuesday is still open from last time
      > move Relay 11m 12m
      {tuesday_heading}
      {relay_at_11m}
      No trains
      > confirm
      {relay_has_no_original}
      > remove worksite Relay
      Removed worksite Relay
      > worksite Relay 11m 12m
      {relay_at_11m}
      """)
    carry_on_after_a_change_of_case()
  })
}

test "a yes doesn't link a worksite to a stranger in a plan that was replaced meanwhile"
    with scenarios {
  with_week(() => {
    write_network(railway_line())
    expect type_lines([confirm_monday, start_tuesday, "reuse Monday Relay"]).exit_code == 0
    desk = start_command("week")
    send(desk, "confirm", "[y/N]")
    saved = read_file("week/plan.json") else panic("Monday is in the plan")
    replace_plan("Friday", "2027-01-15", "23:00", "Fence", 11, is_amended: false)
    send(desk, "yes", relay_has_no_original)

    // The link is still good in the plan that it was made in.
    write_file("week/plan.json", saved)
    send(desk, "confirm\nyes\nplan Tuesday", "Relay reuses Relay from Monday\nNo trains")
    expect read_file("week/plan.json") is some(written) and not written.contains("originals")
  })
}

const monday_amendment = """
  Amending Monday
  {monday_heading("15m00ch")}
  {relay_at_13m}
  Trains enter at 10m00ch in this order:
    1. Crane at Relay
  """

test "an amendment stays open when a replaced plan has some other amendment from this desk"
    with scenarios {
  with_week(() => {
    write_network(railway_line())
    lines: [Str] = [confirm_monday, "amend Monday", "move Relay 13m 14m", "train Crane Relay"]
    expect type_lines(lines).exit_code == 0
    replace_plan("Monday", "2027-01-11", "22:00", "Relay", 11, is_amended: true)
    expect_session(1, """
      Monday is still open from last time
      > plan Monday
      Possession Monday on "Down Main", 2027-01-11 22:00 to 05:30 next day
      Entry limit 10m00ch, far limit 15m00ch, protection distance 220y
      {relay_at_11m}
      No trains
      > confirm
      Rejected: Monday has been amended or cancelled since it was shown
      > show
      {monday_amendment}
      """)

    replace_plan("Friday", "2027-01-15", "23:00", "Fence", 13, is_amended: true)
    expect_session(1, """
      Monday is still open from last time
      > plan
      {only_friday}
      > confirm
      Rejected: Monday has been amended or cancelled since it was shown
      > show
      {monday_amendment}
      """)
  })
}

test "a kept booking stays open when the plan has one like it, but for its link" with scenarios {
  with_week(() => {
    write_network(railway_line())
    expect type_lines([confirm_monday, start_tuesday, "reuse Monday Relay"]).exit_code == 0
    moved: [Str] = ["amend Monday", "move Relay 13m 14m", "confirm", "yes"]
    rival: [Str] = [start_tuesday, "worksite Relay 11m 12m", "confirm", "yes"]
    expect type_lines(moved + rival, "week --desk other").exit_code == 0
    expect type_lines([]).stdout == "Tuesday is still open from last time\n"
  })
}

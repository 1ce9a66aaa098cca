// The networks and the bookings that several test files share.
import ./words { quote }

pub const network_text = """
  line "Down Main" 220y
  marker Ashby 10m
  marker "Barrow Viaduct" 11m
  marker Cotes 12m
  marker Dishley 14m
  line Branch 110y
  marker Ashby 0m
  marker Quarry 2m
  """

pub const yard_to_meadow: [Str] = [
  "Yard 9m00ch", "Ashby 10m00ch", "Cotes 12m34ch", "Meadow 15m00ch",
]

// Returns one railway line, as a network file gives it.
pub fn railway_line(
  name: Str = "Down Main",
  protection: Str = "220y",
  markers: [Str] = yard_to_meadow,
) -> Text {
  "line {quote(name)} {protection}\n" + markers.map(marker => "marker {marker}\n").join("")
}

// Returns a network file in which Down Main and Up Main run from Ashby to Cotes.
pub fn main_lines(down_protection: Str = "220y", down_end: Str = "13m00ch") -> Text {
  railway_line("Down Main", down_protection, ["Ashby 10m00ch", "Cotes {down_end}"])
    + railway_line("Up Main", markers: ["Ashby 10m00ch", "Cotes 13m00ch"])
}

pub const start_night = `possession Night "Down Main" Ashby Cotes 2027-01-11 23:00 05:30`

pub const night_heading = """
  Possession Night on "Down Main", 2027-01-11 23:00 to 05:30 next day
  Entry limit 10m00ch, far limit 12m00ch, protection distance 220y
  """

pub const book_night: [Str] = [start_night, "worksite Relay 10m20ch 10m40ch", "train Crane Relay"]
pub const start_early = "possession Early Branch Quarry Ashby 2027-01-11 01:00 04:00"

pub const reuse_relay: [Str] = [
  `possession Next "Down Main" Ashby Cotes 2027-01-12 23:00 05:30`,
  "reuse Night Relay",
]

pub const drop_relay: [Str] = ["amend Night", "remove train Crane", "remove worksite Relay"]

pub const move_relay: [Str] = ["amend Night", "move Relay 10m25ch 10m45ch"]

// Monday has Down Main from 10m00ch, for the night of the 11th. Only its far limit varies.
pub fn start_monday(far: Str = "12m00ch") -> Text {
  "possession Monday \"Down Main\" 10m {far} 2027-01-11 23:00 05:30"
}

pub fn monday_heading(far: Str = "12m00ch", protection: Str = "220y") -> Text {
  """
    Possession Monday on "Down Main", 2027-01-11 23:00 to 05:30 next day
    Entry limit 10m00ch, far limit {far}, protection distance {protection}
    """
}

pub const book_monday = "{start_monday()}\nworksite Relay 10m10ch 10m60ch"

pub const monday_with_relay = """
  {monday_heading()}
  Worksite  Mileage             To entry  To far  To previous  To next
  Relay     10m10ch to 10m60ch      220y   2200y  -            -
  """

pub const confirm_tuesday: [Str] = [
  `possession Tuesday "Up Main" 10m 12m 2027-01-12 23:00 05:30`,
  "worksite Drains 11m20ch 11m30ch",
  "train Tamper Drains",
  "confirm",
  "yes",
]

pub const confirm_sunday: [Str] = [
  `possession Sunday "Down Main" 13m 11m 2027-01-10 23:00 05:30`,
  "worksite Fence 11m20ch 12m60ch",
  "confirm",
  "yes",
]

pub const sunday_with_fence = """
  Possession Sunday on "Down Main", 2027-01-10 23:00 to 05:30 next day
  Entry limit 13m00ch, far limit 11m00ch, protection distance 220y
  Worksite  Mileage             To entry  To far  To previous  To next
  Fence     11m20ch to 12m60ch      440y    440y  -            -
  """

pub const sunday_and_monday = """
  Possession  Line       Mileage             Hours                               Worksites
  Sunday      Down Main  11m00ch to 13m00ch  2027-01-10 23:00 to 05:30 next day  Fence
  Monday      Down Main  10m00ch to 12m00ch  2027-01-11 23:00 to 05:30 next day  Relay
  """

pub const start_tuesday = `possession Tuesday "Down Main" 10m 15m 2027-01-12 23:00 05:30`
pub const start_friday = `possession Friday "Down Main" 10m 15m 2027-01-15 23:00 05:30`

pub const stopped = "Stopped: the rest of the input wasn't run"

// One of three things, so that generated steps often choose the same one.
pub type Slot = Int where 0 <= it <= 2

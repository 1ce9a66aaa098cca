// What several test files share.

pub const network_text = """
  line "Down Main" 220y
  marker Ashby 10m
  marker "Barrow Viaduct" 11m
  marker Cotes 12m
  marker Dishley 14m
  line Branch 110y
  marker Ashby 0m
  marker Quarry 2m
  """

pub const start_night = `possession Night "Down Main" Ashby Cotes 2027-01-11 23:00 05:30`

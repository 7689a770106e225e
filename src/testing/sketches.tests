// Sketches that the tests of several modules share.

pub const in_july = "date: 2027-07-15\nlatitude: 34\n"
pub const a_minute_a_step = "pace: 60\n"

// It has every line that a save updates, apart from a route.
pub const sidewalk = in_july + "start: 15:00\nH..\n"

// It has no settings, so its date and latitude are guessed.
pub const bare = "H..T\n.3..\n"

// The longest walk that doesn't pace up and down has six steps.
pub const lane = in_july + a_minute_a_step + ",,,H###\n"

pub const tower = in_july + a_minute_a_step + ".9.\n.9.\n.9.\n.H.\n"

// The coolest way to water goes north, and crosses one square of asphalt. The south has none.
pub const crossing = in_july + a_minute_a_step + ",,#,,\nH###W\n,___,\n"

// The way to water is NEEESSE. After its first step, a fresh one would be EEEESS.
pub const grove = in_july + "start: 16:00\navoid: 50\n.T.TT,\n,,TT,,\nH#,_#3\n,#..W=\n"

// The shadow of this wall reaches its first squares at 12:19, 12:56, 13:30 and 14:01.
pub const alley = "date: 2027-03-20\nlatitude: 0\nstart: 14:00\na#####H"

pub const street_with_water = "date: 2027-03-20\nlatitude: 0\nstart: 12:00\nH####.\nT====T\nTTWTTT"

// A straight road of asphalt, with a saved route to its end.
pub fn highway(steps: Int, pace: Int) -> Text {
  "latitude: 34\nstart: 13:00\npace: {pace}\nroute: {"E".repeat(steps)}\nH{"#".repeat(steps)}"
}

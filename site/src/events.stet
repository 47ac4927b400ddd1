// The last thing that happened, which the page acts out and describes.
import ./rules/station { Exposure, State }

// `walks` has the rooms that each member of the crew went through.
pub data Report { door: Size, before: State, walks: List<List<Int>> }

pub type Event = began | changed(Report) | refused(door: Size, exposure: Exposure)

// Plans the film of an itinerary, for the tests that look at its frames. A film's length is given
// as the seconds that it has beyond the shortest. With none, it's as long as its story needs.
import ./closeup { Shot }
import ./pacing { Reel, Seconds }
import ./routes { Routes }
import ./samples { trip_of }
import ./scene { Scene, shoot }
import ./story { Story }
import ./zoom { Limit, default_limit }

// The shortest film has a second for each event, and six more.
pub fn length_of(story: Story, spare_seconds: Int?) -> Seconds? {
  spare_seconds.map(spare => Seconds(story.events.size + 6 + spare))
}

pub fn scene_of(text: Str, limit: Limit = default_limit, spare_seconds: Int? = none) -> Scene {
  story = Story(trip_of(text))
  Scene(story, length_of(story, spare_seconds), limit)
}

// A story, with the instant and the shot of each frame.
pub data Footage { story: Story, routes: Routes, reel: Reel, limit: Limit, shots: List<Shot> }

pub fn Footage.new(text: Str, limit: Limit, spare_seconds: Int?) -> Footage {
  story = Story(trip_of(text))
  routes = Routes(story)
  reel = pacing.pace(story.events, routes, length_of(story, spare_seconds))
  shots = shoot(story, routes, reel, limit)
  Footage { story, routes, reel, limit, shots }
}

// Returns how many times this frame is magnified.
pub fn Footage.times(self, frame: Int) -> F64 { zoom.magnification_of(@shots[frame].level, @limit) }

// The tests' own timetable of the ending, which is kept apart from the one that they check. The
// last event is five seconds from the end, and the closing view starts just over half a second
// later.
pub fn Footage.last_event(self) -> Int { @shots.size - 125 }
pub fn Footage.closing_view(self) -> Int { @reel.cues[@reel.cues.size - 1] + 15 }
pub fn Footage.last_two_seconds(self) -> Int { @shots.size - 50 }
pub fn Footage.last_frame(self) -> Int { @shots.size - 1 }

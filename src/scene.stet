// All that the parts of the picture are drawn from. Each takes its time from `now`, so that the
// whole of a frame shows one instant.
import ./camera
import ./clock { Instant }
import ./flipbook { Flipbook }
import ./pacing { Reel, Seconds }
import ./routes { Routes }
import ./story { Story }
import ./view { View }

pub type Scene {
  pub readonly story: Story,
  pub readonly routes: Routes,
  pub readonly reel: Reel,
  pub readonly views: List<View>,
  pub readonly book: Flipbook,
}

pub fn Scene.new(take story: Story, seconds: Seconds?) -> Scene {
  routes = Routes(story)
  reel = pacing.pace(story.events, routes, seconds)
  views = camera.aims(routes, reel.instants).map(aim => aim.view())
  book = Flipbook { frames: reel.instants.size }
  Scene { story, routes, reel, views, book }
}

pub fn Scene.now(self, frame: Int) -> Instant { @reel.instants[frame] }

// Returns how many of the story's events have happened by this frame.
pub fn Scene.events_told(self, frame: Int) -> Size {
  @reel.cues.partition_point(cue => cue <= frame)
}

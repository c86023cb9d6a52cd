// All that the parts of the picture are drawn from. Each takes its time from `now`, so that the
// whole of a frame shows one instant.
import ./camera
import ./clock { Instant }
import ./closeup { Script, Shot, glides }
import ./closing
import ./events { Event }
import ./flipbook { Flipbook }
import ./pacing { Reel, Seconds, Stage, shows_each }
import ./routes { Route, Routes }
import ./story { Story }
import ./view { View }
import ./zoom { Limit }

pub type Scene {
  pub readonly story: Story,
  pub readonly routes: Routes,
  pub readonly reel: Reel,
  pub readonly views: List<View>,
  pub readonly book: Flipbook,
}
  claim @routes.follow(@story)
  claim @reel.instants.is_sorted() and shows_each(@reel, @story.events)
  claim @book.frames == @reel.instants.size == @views.size
  claim every cue in @reel.cues { cue <= @reel.start_of(:last_event) }
  // The globe stands still for the last two seconds.
  claim every frame, view in @views {
    if frame >= @reel.start_of(:last_two_seconds) { identical(view, @views[@views.size - 1]) }
  }
  claim close_ups_lose_nothing(@views, @routes, @reel)

// A close-up has her and the card in view, whichever are due to be drawn. One that ends the film
// has every town too.
spec fn close_ups_lose_nothing(views: [View], routes: Routes, reel: Reel) -> Bool {
  views.size == reel.instants.size and every frame, view in views {
    now = reel.instants[frame]
    if view.is_close_up() {
      holds(view, routes.her, now)
        and holds(view, routes.carrier(now), now)
        and if frame >= reel.start_of(:last_two_seconds) {
          every town in routes.her.waypoints + routes.card.waypoints {
            view.has_in_view(town.point)
          }
        }
    }
  }
}

spec fn holds(view: View, route: Route, now: Instant) -> Bool {
  if route.whereabouts(now) is :resting(_) | :heading_to(_) {
    view.has_in_view(route.position(now))
  }
}

// The shots are planned with room to spare, so only a bug could make this panic.
fn check_close_ups(views: [View], routes: Routes, reel: Reel) {
  require views.size == reel.instants.size
  claim close_ups_lose_nothing(views, routes, reel)

  towns = routes.her.waypoints + routes.card.waypoints
  for frame, view in views {
    if not view.is_close_up() { continue }
    now = reel.instants[frame]
    if is_lost(view, routes.her, now) or is_lost(view, routes.carrier(now), now) {
      panic("a close-up has lost her or the card")
    }

    if frame >= reel.start_of(:last_two_seconds)
        and towns.any(town => view.locate(town.point) is none) {
      panic("the closing view has lost a town")
    }
  }
}

fn is_lost(view: View, route: Route, now: Instant) -> Bool {
  claim result == not holds(view, route, now)

  route.whereabouts(now) is :resting(_) | :heading_to(_)
    and view.locate(route.position(now)) is none
}

pub fn Scene.new(take story: Story, seconds: Seconds?, limit: Limit = zoom.default_limit) -> Scene {
  claim if succeeds { identical(result.story, old story) }

  // A second is 25 frames. The shortest film has a second for each event, and six more.
  claim if succeeds and seconds is some(length) { result.book.frames == length * 25 }
  claim fails == (seconds is some(length) and length < (old story).events.size + 6)

  routes = Routes(story)
  reel = pacing.pace(story.events, routes, seconds)
  views = shoot(story, routes, reel, limit)
    .map(shot => shot.aim.view(zoom.magnification_of(shot.level, limit)))
  check_close_ups(views, routes, reel)
  book = Flipbook { frames: reel.instants.size }
  Scene { story, routes, reel, views, book }
}

pub fn shoot(story: Story, routes: Routes, reel: Reel, limit: Limit) -> List<Shot> {
  require reel.start_of(:last_event) >= 0
  claim result.size == reel.instants.size

  // The hold after closing in applies up to the closing view's first frame, and in it.
  claim glides(result, reel.start_of(:closing_view) + 1)
  claim every frame, shot in result {
    if frame >= reel.start_of(:last_two_seconds) { identical(shot, result[result.size - 1]) }
  }

  script = Script(story.events, routes, reel, limit)
  targets = camera.targets(story.events, routes, reel)
  shots = script.restrain(
    closing.add_glide(script.shots(targets), camera.follow(targets), story.trip, reel, limit)
  )
  List.filled_by(reel.instants.size, frame => shots[min(frame, reel.start_of(:standstill))])
}

pub fn Scene.now(self, frame: Int) -> Instant { @reel.instants[frame] }

// The frame is in this stage of the ending, or a later one.
pub fn Scene.has_reached(self, frame: Int, stage: Stage) -> Bool {
  @reel.start_of(stage) <= frame < @book.frames
}

// Every frame holds its own copy of a trail, so an unlimited one would make the file's size grow
// with the square of the trip's. The closing view can have them all, since its length is fixed.
const trail_legs = 16

// Returns how many legs each trail may show, with their towns.
pub fn Scene.max_legs(self, frame: Int) -> Size {
  if @has_reached(frame, :closing_view) { @story.trip.stops.size } else { trail_legs }
}

// Returns how many of the story's events have happened by this frame.
pub fn Scene.events_told(self, frame: Int) -> Size {
  claim result <= @story.events.size
  claim every i, cue in @reel.cues { (i < result) == (cue <= frame) }

  // Nothing is told before the calendar reaches it, or is still untold once the calendar is past
  // it.
  claim if 0 <= frame < @book.frames {
    every i, event in @story.events {
      if i < result { event.at <= @now(frame) } else { @now(frame) <= event.at }
    }
  }

  @reel.cues.partition_point(cue => cue <= frame)
}

// From the last event on, neither of them has a leg left to travel.
pub proof fn both_have_arrived(scene: Scene, frame: Int) {
  claim if max(scene.reel.start_of(:last_event), 0) <= frame < scene.book.frames {
    scene.routes.her.is_done_by(scene.now(frame)) and scene.routes.card.is_done_by(scene.now(frame))
  }

  story = scene.story
  if max(scene.reel.start_of(:last_event), 0) <= frame < scene.book.frames {
    prove every i, event in story.events {
      scene.reel.cues[i] <= frame and event.at <= scene.now(frame)
    }
  }

  hers = story.trip.stops.size - 1
  prove story.events.has(Event { at: story.trip.stops[hers].arrive.instant, what: :arrives(hers) })

  cards = story.chase.landings.size - 1
  if story.chase.delivered() is some(at) {
    prove story.events.has(Event { at, what: :delivered(cards) })
  } else {
    prove story.events.has(Event {
      at: story.chase.landings[cards].held_until,
      what: :unclaimed(cards),
    })
  }
}

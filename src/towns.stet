// Draws the towns along the two trails, each as a dot and a name.
import markup
import ./clock { Instant }
import ./flipbook { Sprite }
import ./labels { Name, Town }
import ./markers { card, traveler }
import ./plots { Plot }
import ./round_map { is_pinned, pinned, to_pixel }
import ./routes { Route, Waypoint }
import ./scale_bar
import ./scene { Scene, both_have_arrived }
import ./steady { History }

pub fn draw(scene: Scene) -> Html {
  var history = History()
  Html.join([
    scene.book.sprites(frame => dots(scene, frame)),
    scene.book.sprites(frame => town_names(scene, frame, edit history)),
  ])
}

spec fn lists(found: [Waypoint], visit: Waypoint) -> Bool {
  any town in found { town.place == visit.place }
}

spec fn lists_latest(found: [Waypoint], route: Route, now: Instant, count: Int) -> Bool {
  if route.is_done_by(now) {
    every i, visit in route.waypoints {
      if i >= route.waypoints.size - count { lists(found, visit) }
    }
  }
}

// Returns the places along the two trails, with the ones that matter now first.
fn towns(scene: Scene, frame: Int) -> List<Waypoint> {
  claim every town in result {
    any waypoint in scene.routes.her.waypoints + scene.routes.card.waypoints {
      identical(town, waypoint)
    }
  }

  claim if scene.has_reached(frame, :last_two_seconds) {
    every visit in scene.routes.her.waypoints + scene.routes.card.waypoints { lists(result, visit) }
  }

  proof both_have_arrived(scene, frame)
  now = scene.now(frame)
  var found = List<Waypoint>()
  for age in 0..scene.max_legs(frame) + 1 {
    invariant lists_latest(found, scene.routes.her, now, age)
    invariant lists_latest(found, scene.routes.card, now, age)

    add_town(edit found, scene.routes.her, now, age)
    add_town(edit found, scene.routes.card, now, age)
  }

  found
}

fn add_town(edit found: List<Waypoint>, route: Route, now: Instant, age: Int) {
  town = route.waypoints.get(route.waypoints_in_play(now) - 1 - age) else return
  if not found.any(other => other.place == town.place) { found.push(town) }
}

spec fn is_on_a_town(sprite: Sprite, scene: Scene, frame: Int) -> Bool {
  any town in scene.routes.her.waypoints + scene.routes.card.waypoints {
    is_pinned(sprite, scene, frame, town.point)
  }
}

// A town on the far side doesn't need one.
spec fn has_dot(sprites: [Sprite], scene: Scene, frame: Int, town: Waypoint) -> Bool {
  if scene.views.get(frame) is some(view) and view.faces(town.point) {
    any sprite in sprites { is_pinned(sprite, scene, frame, town.point) }
  }
}

fn dots(scene: Scene, frame: Int) -> List<Sprite> {
  claim every sprite in result { is_on_a_town(sprite, scene, frame) }

  // In the last two seconds, each town on the near side has one. Visits to one place share it.
  claim if scene.has_reached(frame, :last_two_seconds) {
    every visit in scene.routes.her.waypoints + scene.routes.card.waypoints {
      has_dot(result, scene, frame, visit)
    }
  }

  found = towns(scene, frame)
  var sprites = List<Sprite>()
  for i, town in found {
    invariant if scene.has_reached(frame, :last_two_seconds) {
      every done in found[..i] { has_dot(sprites, scene, frame, done) }
    }

    sprites.append(pinned(scene, frame, town.point, "<use href='#town'/>"))
  }

  sprites
}

// The space around each drawing in stationery.html, with a little to spare.
const dot_plot = Plot { left: -5.5, right: 5.5, top: -5.5, bottom: 5.5 }
const traveler_plot = Plot { left: -16, right: 16, top: -45, bottom: 2 }
const card_plot = Plot { left: -16.5, right: 16.5, top: -13, bottom: 13 }
const card_in_hand_plot = Plot { left: 3, right: 35, top: -46, bottom: -18 }

spec fn includes(plots: [Plot], plot: Plot) -> Bool {
  any other in plots { identical(other, plot) }
}

// Returns what no name may cover. The markers only count once they have come to rest, in the
// closing view, or names would flicker as they passed.
fn obstacles(scene: Scene, frame: Int) -> List<Plot> {
  require 0 <= frame < scene.book.frames
  claim every dot in dots(scene, frame) { includes(result, dot_plot.moved(dot.at)) }
  claim if scene.has_reached(frame, :last_two_seconds) {
    cards = if scene.routes.has_card(scene.now(frame)) { card_in_hand_plot } else { card_plot }
    (every marker in traveler(scene, frame) { includes(result, traveler_plot.moved(marker.at)) })
      and every marker in card(scene, frame) { includes(result, cards.moved(marker.at)) }
  }

  var plots = dots(scene, frame).map(dot => dot_plot.moved(dot.at))
  if scale_bar.bar_in(scene, frame) is not none { plots.push(scale_bar.plot) }
  if scene.has_reached(frame, :closing_view) {
    cards = if scene.routes.has_card(scene.now(frame)) { card_in_hand_plot } else { card_plot }
    plots.append(traveler(scene, frame).map(marker => traveler_plot.moved(marker.at)))
    plots.append(card(scene, frame).map(marker => cards.moved(marker.at)))
  }

  plots
}

// Takes each frame in turn. The last two seconds choose afresh, and have to name her last stop.
fn town_names(scene: Scene, frame: Int, edit history: History) -> List<Sprite> {
  require 0 <= frame < scene.book.frames
  claim every sprite in result { is_on_a_town(sprite, scene, frame) }

  is_ending = scene.has_reached(frame, :last_two_seconds)
  if is_ending { history = History() }
  last_stop = scene.story.trip.stops.last()?.place
  in_view = towns(scene, frame).filter_map(town => Town {
    name: Name { text: town.name, place: town.place },
    at: to_pixel(try scene.views[frame].locate(town.point)),
    is_needed: is_ending and town.place == last_stop,
  })

  placed = history.place(frame, in_view, obstacles(scene, frame))
  placed.map(label => Sprite { picture: label.picture, at: label.at })
}

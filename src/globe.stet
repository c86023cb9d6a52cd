// Draws the globe, with the two routes and the two travelers on it.
import markup
import vectors { vec2 }
import ./clock { Instant }
import ./earth { Earth }
import ./flipbook { Pixel, Sprite }
import ./labels { Name, Town }
import ./names
import ./plots { Plot }
import ./rim { Flat }
import ./routes { Route, Waypoint }
import ./scale_bar { Bar }
import ./scene { Scene, both_have_arrived }
import ./sphere { Point }
import ./steady { History }

const center: Pixel = vec2(366.0, 330.0)
const radius = 284.0

// Every frame holds its own copy of a trail, so an unlimited one would make the file's size grow
// with the square of the trip's. The closing view can have them all, since its length is fixed.
const trail_legs = 16

pub fn draw(scene: Scene) -> Html {
  earth = Earth()
  var history = History()
  Html.join([
    disk("halo", radius + 14),
    disk("sea", radius),
    scene.book.lines("land", frame => {
      in_pixels(earth.land.flat_map(outline => scene.views[frame].clip_area(outline)))
    }),
    scene.book.lines("grid", frame => {
      view = scene.views[frame]
      in_pixels(earth.grid(view.magnification).flat_map(line => view.clip_line(line)))
    }),
    draw_lines(scene, "date-line", _ => [earth.date_line]),
    scene.book.sprites(frame => shade(scene, frame)),
    draw_lines(scene, "her-trail", frame => trail(scene, scene.routes.her, frame)),
    draw_lines(scene, "card-trail", frame => trail(scene, scene.routes.card, frame)),
    scene.book.sprites(frame => close_up_rim(scene, frame)),
    scale_bar.draw(scene.book, frame => bar(scene, frame)),
    scene.book.sprites(frame => ripple(scene, frame)),
    scene.book.sprites(frame => dots(scene, frame)),
    scene.book.sprites(frame => town_names(scene, frame, edit history)),
    scene.book.sprites(frame => traveler(scene, frame)),
    scene.book.sprites(frame => card(scene, frame)),
  ])
}

fn disk(class: Str, size: F64) -> Html {
  "<circle class='{class}' cx='{center.x}' cy='{center.y}' r='{size}'/>\n"
}

const fade_frames = 5

// Only the whole globe is shaded like a ball. The shading fades just before a close-up, and comes
// back just after one.
fn shade(scene: Scene, frame: Int) -> List<Sprite> {
  var strength = fade_frames
  for near in max(frame - fade_frames, 0)..min(frame + fade_frames, scene.book.frames) {
    if scene.views[near].is_close_up() { strength = min(strength, (near - frame).abs()) }
  }

  if strength == 0 { return [] }
  opacity = F64(strength) / F64(fade_frames)
  [Sprite { picture: "<circle class='shade' r='{radius}' fill-opacity='{opacity}'/>", at: center }]
}

// A close-up's trails often cross the rim, so a ring of paper hides their rounded ends.
fn close_up_rim(scene: Scene, frame: Int) -> List<Sprite> {
  if not scene.views[frame].is_close_up() { return [] }
  picture: Html = "<circle class='mat' r='{radius + 2}'/><circle class='rim' r='{radius}'/>"
  [Sprite { picture, at: center }]
}

fn bar(scene: Scene, frame: Int) -> Bar? {
  scale_bar.bar_for(scene.views[frame].magnification, radius)
}

fn to_pixel(flat: Flat) -> Pixel { center + flat.scale(radius) }

fn in_pixels(lines: [List<Flat>]) -> List<List<Pixel>> {
  lines.map(line => line.map(flat => to_pixel(flat)))
}

fn draw_lines(scene: Scene, class: Str, in_frame: fn(Int) -> List<List<Point>>) -> Html {
  scene.book.lines(class, frame => {
    in_pixels(in_frame(frame).flat_map(line => scene.views[frame].clip_line(line)))
  })
}

// Counts the waypoints that have been reached, and the one that is being headed for.
fn waypoints_in_play(route: Route, now: Instant) -> Size {
  if route.whereabouts(now) is :heading_to(i) { i + 1 } else { route.reached(now) }
}

fn max_legs(scene: Scene, frame: Int) -> Size {
  if scene.has_reached(frame, :closing_view) { scene.story.trip.stops.size } else { trail_legs }
}

// Returns the latest legs, as far as they have been traveled.
fn trail(scene: Scene, route: Route, frame: Int) -> List<List<Point>> {
  // In the last two seconds, it has each leg, all the way to the arrival.
  claim if scene.has_reached(frame, :last_two_seconds)
      and (identical(route, scene.routes.her) or identical(route, scene.routes.card)) {
    result.size == route.waypoints.size - 1 and every i in 1..route.waypoints.size {
      degrees = route.degrees_covered(i, route.waypoints[i].arrive)
      identical(result[i - 1], route.leg(i).points_until(degrees))
    }
  }

  proof both_have_arrived(scene, frame)
  now = scene.now(frame)
  end = waypoints_in_play(route, now)
  var legs = List<List<Point>>()
  for i in max(end - max_legs(scene, frame), 1)..end {
    legs.push(route.leg(i).points_until(route.degrees_covered(i, now)))
  }

  legs
}

// In this frame the point is in view, and the sprite is on it.
spec fn is_pinned(sprite: Sprite, scene: Scene, frame: Int, point: Point) -> Bool {
  scene.views.get(frame) is some(view)
    and view.has_in_view(point)
    and view.locate(point) is some(flat)
    and identical(sprite.at, to_pixel(flat))
}

// There's one marker, where the route is at the frame's instant. But there's none if the route
// hasn't started or is over, or if it's on the far side of the whole globe.
spec fn marks(sprites: [Sprite], scene: Scene, frame: Int, route: Route) -> Bool {
  require 0 <= frame < scene.book.frames

  now = scene.now(frame)
  point = route.position(now)
  view = scene.views[frame]
  if route.whereabouts(now) is :resting(_) | :heading_to(_)
      and (view.is_close_up() or view.faces(point)) {
    sprites.size == 1 and is_pinned(sprites[0], scene, frame, point)
  } else {
    sprites.is_empty()
  }
}

// Returns the picture at this point, or nothing if the point is out of view.
fn pinned(scene: Scene, frame: Int, point: Point, take picture: Html) -> List<Sprite> {
  flat = scene.views[frame].locate(point) else return []
  [Sprite { picture, at: to_pixel(flat) }]
}

fn traveler(scene: Scene, frame: Int) -> List<Sprite> {
  require 0 <= frame < scene.book.frames
  claim marks(result, scene, frame, scene.routes.her)

  now = scene.now(frame)
  if scene.routes.her.whereabouts(now) is :not_started | :gone { return [] }
  pinned(scene, frame, scene.routes.her.position(now), "<use href='#traveler'/>")
}

fn card(scene: Scene, frame: Int) -> List<Sprite> {
  require 0 <= frame < scene.book.frames
  claim if scene.story.chase.delivered() is some(at) and at <= scene.now(frame) {
    marks(result, scene, frame, scene.routes.her)
  } else {
    marks(result, scene, frame, scene.routes.card)
  }

  now = scene.now(frame)
  if scene.routes.carrier(now).whereabouts(now) is :not_started | :gone { return [] }
  picture: Html = if scene.routes.has_card(now) {
    "<use href='#card-in-hand'/>"
  } else {
    "<use href='#card'/>"
  }

  pinned(scene, frame, scene.routes.carrier(now).position(now), picture)
}

// The prover doesn't know that no point is a NaN, which isn't equal to itself.
spec fn is_same_place(a: Waypoint, b: Waypoint) -> Bool {
  a.point == b.point or identical(a.point, b.point)
}

spec fn lists(found: [Waypoint], visit: Waypoint) -> Bool {
  any town in found { is_same_place(town, visit) }
}

spec fn lists_latest(found: [Waypoint], route: Route, now: Instant, count: Int) -> Bool {
  if route.is_done_by(now) {
    every i, visit in route.waypoints {
      if i >= route.waypoints.size - count { lists(found, visit) }
    }
  }
}

// Returns the places along the two trails, with the ones that matter now first.
fn towns(scene: Scene, frame: Int) -> List<Waypoint> {
  claim every town in result {
    any waypoint in scene.routes.her.waypoints + scene.routes.card.waypoints {
      identical(town, waypoint)
    }
  }

  claim if scene.has_reached(frame, :last_two_seconds) {
    every visit in scene.routes.her.waypoints + scene.routes.card.waypoints { lists(result, visit) }
  }

  proof both_have_arrived(scene, frame)
  now = scene.now(frame)
  var found = List<Waypoint>()
  for age in 0..max_legs(scene, frame) + 1 {
    invariant lists_latest(found, scene.routes.her, now, age)
    invariant lists_latest(found, scene.routes.card, now, age)

    add_town(edit found, scene.routes.her, now, age)
    add_town(edit found, scene.routes.card, now, age)
  }

  found
}

fn add_town(edit found: List<Waypoint>, route: Route, now: Instant, age: Int) {
  town = route.waypoints.get(waypoints_in_play(route, now) - 1 - age) else return
  if not found.any(other => other.point == town.point) { found.push(town) }
}

spec fn is_on_a_town(sprite: Sprite, scene: Scene, frame: Int) -> Bool {
  any town in scene.routes.her.waypoints + scene.routes.card.waypoints {
    is_pinned(sprite, scene, frame, town.point)
  }
}

// A town on the far side doesn't need one.
spec fn has_dot(sprites: [Sprite], scene: Scene, frame: Int, town: Waypoint) -> Bool {
  if scene.views.get(frame) is some(view) and view.faces(town.point) {
    any sprite in sprites { is_pinned(sprite, scene, frame, town.point) }
  }
}

fn dots(scene: Scene, frame: Int) -> List<Sprite> {
  claim every sprite in result { is_on_a_town(sprite, scene, frame) }

  // In the last two seconds, each town on the near side has one. Visits to one place share it.
  spec visits = scene.routes.her.waypoints + scene.routes.card.waypoints
  claim if scene.has_reached(frame, :last_two_seconds) {
    every visit in visits {
      any town in visits {
        is_same_place(town, visit) and has_dot(result, scene, frame, town)
      }
    }
  }

  found = towns(scene, frame)
  var sprites = List<Sprite>()
  for i, town in found {
    invariant if scene.has_reached(frame, :last_two_seconds) {
      every done in found[..i] { has_dot(sprites, scene, frame, done) }
    }

    sprites.append(pinned(scene, frame, town.point, "<use href='#town'/>"))
  }

  sprites
}

// The space around each drawing in stationery.html, with a little to spare.
const dot_plot = Plot { left: -5.5, right: 5.5, top: -5.5, bottom: 5.5 }
const traveler_plot = Plot { left: -16, right: 16, top: -45, bottom: 2 }
const card_plot = Plot { left: -16.5, right: 16.5, top: -13, bottom: 13 }
const card_in_hand_plot = Plot { left: 3, right: 35, top: -46, bottom: -18 }

spec fn includes(plots: [Plot], plot: Plot) -> Bool {
  any other in plots { identical(other, plot) }
}

// Returns what no name may cover. The markers only count once they have come to rest, in the
// closing view, or names would flicker as they passed.
fn obstacles(scene: Scene, frame: Int) -> List<Plot> {
  require 0 <= frame < scene.book.frames
  claim every dot in dots(scene, frame) { includes(result, dot_plot.moved(dot.at)) }
  claim if scene.has_reached(frame, :last_two_seconds) {
    cards = if scene.routes.has_card(scene.now(frame)) { card_in_hand_plot } else { card_plot }
    (every marker in traveler(scene, frame) { includes(result, traveler_plot.moved(marker.at)) })
      and every marker in card(scene, frame) { includes(result, cards.moved(marker.at)) }
  }

  var plots = dots(scene, frame).map(dot => dot_plot.moved(dot.at))
  if bar(scene, frame) is not none { plots.push(scale_bar.plot) }
  if scene.has_reached(frame, :closing_view) {
    cards = if scene.routes.has_card(scene.now(frame)) { card_in_hand_plot } else { card_plot }
    plots.append(traveler(scene, frame).map(marker => traveler_plot.moved(marker.at)))
    plots.append(card(scene, frame).map(marker => cards.moved(marker.at)))
  }

  plots
}

// Takes each frame in turn, except that the last two seconds choose their names afresh.
fn town_names(scene: Scene, frame: Int, edit history: History) -> List<Sprite> {
  require 0 <= frame < scene.book.frames
  claim every sprite in result { is_on_a_town(sprite, scene, frame) }

  in_view = towns(scene, frame).filter_map(town => Town {
    name: Name { text: town.name, place: town.place },
    at: to_pixel(try scene.views[frame].locate(town.point)),
  })

  placed = if scene.has_reached(frame, :last_two_seconds) {
    // By now her last stop is the first of the towns, so all the others give way to it.
    names.place(in_view, obstacles(scene, frame), needed: scene.story.trip.stops.last()?.place)
  } else {
    history.place(frame, in_view, obstacles(scene, frame))
  }

  placed.map(label => Sprite { picture: label.picture, at: label.at })
}

const ripple_frames = 20

// A ring spreads from the place where the latest event happened.
fn ripple(scene: Scene, frame: Int) -> List<Sprite> {
  claim every sprite in result {
    told = scene.story.events[scene.events_told(frame) - 1]
    owner = if told.what is :arrives(_) | :leaves(_) { scene.routes.her } else { scene.routes.card }
    is_pinned(sprite, scene, frame, owner.position(told.at))
  }

  // An event that's in view always has one.
  claim every i, event in scene.story.events {
    owner = if event.what is :arrives(_) | :leaves(_) {
      scene.routes.her
    } else {
      scene.routes.card
    }

    if scene.reel.cues[i] == frame and scene.views[frame].has_in_view(owner.position(event.at)) {
      result.size == 1
    }
  }

  latest = Size.of(scene.events_told(frame) - 1) else return []
  age = frame - scene.reel.cues[latest]
  if age >= ripple_frames { return [] }
  event = scene.story.events[latest]
  route = if event.what.is_hers() { scene.routes.her } else { scene.routes.card }
  class = if event.what.is_hers() { "ripple her" } else { "ripple card" }
  opacity = F64(ripple_frames - age) / F64(ripple_frames)
  ring: Html = "<circle class='{class}' r='{8 + 2 * age}' opacity='{opacity}'/>"
  pinned(scene, frame, route.position(event.at), ring)
}

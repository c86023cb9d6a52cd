// Draws the land, the two trails and the ripples, and stacks all the layers of the round map.
import markup
import ./earth { Earth }
import ./flipbook { Pixel, Sprite }
import ./markers
import ./rim { Flat }
import ./round_map { center, is_pinned, pinned, radius, to_pixel }
import ./routes { Route }
import ./scale_bar
import ./scene { Scene, both_have_arrived }
import ./sphere { Point }
import ./towns

pub fn draw(scene: Scene) -> Html {
  earth = Earth()
  Html.join([
    disk("halo", radius + 14),
    disk("sea", radius),
    scene.book.lines("land", frame => {
      in_pixels(earth.land.flat_map(outline => scene.views[frame].clip_area(outline)))
    }),
    scene.book.lines("grid", frame => {
      view = scene.views[frame]
      in_pixels(earth.grid(view.magnification).flat_map(line => view.clip_line(line)))
    }),
    draw_lines(scene, "date-line", _ => [earth.date_line]),
    scene.book.sprites(frame => shade(scene, frame)),
    draw_lines(scene, "her-trail", frame => trail(scene, scene.routes.her, frame)),
    draw_lines(scene, "card-trail", frame => trail(scene, scene.routes.card, frame)),
    scene.book.sprites(frame => close_up_rim(scene, frame)),
    scale_bar.draw(scene),
    scene.book.sprites(frame => ripple(scene, frame)),
    towns.draw(scene),
    scene.book.sprites(frame => markers.traveler(scene, frame)),
    scene.book.sprites(frame => markers.card(scene, frame)),
  ])
}

fn disk(class: Str, size: F64) -> Html {
  "<circle class='{class}' cx='{center.x}' cy='{center.y}' r='{size}'/>\n"
}

const fade_frames = 5

// Only the whole globe is shaded like a ball. The shading fades just before a close-up, and comes
// back just after one.
fn shade(scene: Scene, frame: Int) -> List<Sprite> {
  var strength = fade_frames
  for near in max(frame - fade_frames, 0)..min(frame + fade_frames, scene.book.frames) {
    if scene.views[near].is_close_up() { strength = min(strength, (near - frame).abs()) }
  }

  if strength == 0 { return [] }
  opacity = F64(strength) / F64(fade_frames)
  [Sprite { picture: "<circle class='shade' r='{radius}' fill-opacity='{opacity}'/>", at: center }]
}

// A close-up's trails often cross the rim, so a ring of paper hides their rounded ends.
fn close_up_rim(scene: Scene, frame: Int) -> List<Sprite> {
  if not scene.views[frame].is_close_up() { return [] }
  picture: Html = "<circle class='mat' r='{radius + 2}'/><circle class='rim' r='{radius}'/>"
  [Sprite { picture, at: center }]
}

fn in_pixels(lines: [List<Flat>]) -> List<List<Pixel>> {
  lines.map(line => line.map(flat => to_pixel(flat)))
}

fn draw_lines(scene: Scene, class: Str, in_frame: fn(Int) -> List<List<Point>>) -> Html {
  scene.book.lines(class, frame => {
    in_pixels(in_frame(frame).flat_map(line => scene.views[frame].clip_line(line)))
  })
}

// Returns the latest legs, as far as they have been traveled.
fn trail(scene: Scene, route: Route, frame: Int) -> List<List<Point>> {
  // In the last two seconds, it has each leg, all the way to the arrival.
  claim if scene.has_reached(frame, :last_two_seconds)
      and (identical(route, scene.routes.her) or identical(route, scene.routes.card)) {
    result.size == route.waypoints.size - 1 and every i in 1..route.waypoints.size {
      degrees = route.degrees_covered(i, route.waypoints[i].arrive)
      identical(result[i - 1], route.leg(i).points_until(degrees))
    }
  }

  proof both_have_arrived(scene, frame)
  now = scene.now(frame)
  end = route.waypoints_in_play(now)
  var legs = List<List<Point>>()
  for i in max(end - scene.max_legs(frame), 1)..end {
    legs.push(route.leg(i).points_until(route.degrees_covered(i, now)))
  }

  legs
}

const ripple_frames = 20

// A ring spreads from the place where the latest event happened.
fn ripple(scene: Scene, frame: Int) -> List<Sprite> {
  claim every sprite in result {
    told = scene.story.events[scene.events_told(frame) - 1]
    owner = if told.what is :arrives(_) | :leaves(_) { scene.routes.her } else { scene.routes.card }
    is_pinned(sprite, scene, frame, owner.position(told.at))
  }

  // An event that's in view always has one.
  claim every i, event in scene.story.events {
    owner = if event.what is :arrives(_) | :leaves(_) {
      scene.routes.her
    } else {
      scene.routes.card
    }

    if scene.reel.cues[i] == frame and scene.views[frame].has_in_view(owner.position(event.at)) {
      result.size == 1
    }
  }

  latest = Size.of(scene.events_told(frame) - 1) else return []
  age = frame - scene.reel.cues[latest]
  if age >= ripple_frames { return [] }
  event = scene.story.events[latest]
  route = if event.what.is_hers() { scene.routes.her } else { scene.routes.card }
  class = if event.what.is_hers() { "ripple her" } else { "ripple card" }
  opacity = F64(ripple_frames - age) / F64(ripple_frames)
  ring: Html = "<circle class='{class}' r='{8 + 2 * age}' opacity='{opacity}'/>"
  pinned(scene, frame, route.position(event.at), ring)
}

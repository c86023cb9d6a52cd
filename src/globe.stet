// Draws the globe, with the two routes and the two travelers on it.
import markup
import vectors { vec2 }
import ./earth { Earth }
import ./flipbook { Pixel, Sprite }
import ./routes { Route }
import ./scene { Scene }
import ./sphere { Point }
import ./view { Flat }

const center: Pixel = vec2(366.0, 330.0)
const radius = 284.0

// Every frame holds its own copy of a trail, so an unlimited one would make the file's size grow
// with the square of the trip's.
const trail_legs = 16

pub fn draw(scene: Scene) -> Html {
  earth = Earth()
  Html.join([
    disk("halo", radius + 14),
    disk("sea", radius),
    scene.book.lines("land", frame => {
      in_pixels(earth.land.flat_map(outline => scene.views[frame].clip_area(outline)))
    }),
    draw_lines(scene, "grid", _ => earth.grid),
    draw_lines(scene, "date-line", _ => [earth.date_line]),
    disk("shade", radius),
    draw_lines(scene, "her-trail", frame => trail(scene, scene.routes.her, frame)),
    draw_lines(scene, "card-trail", frame => trail(scene, scene.routes.card, frame)),
    scene.book.sprites(frame => traveler(scene, frame)),
    scene.book.sprites(frame => card(scene, frame)),
  ])
}

fn disk(class: Str, size: F64) -> Html {
  "<circle class='{class}' cx='{center.x}' cy='{center.y}' r='{size}'/>\n"
}

fn to_pixel(flat: Flat) -> Pixel { center + flat.scale(radius) }

fn in_pixels(lines: [List<Flat>]) -> List<List<Pixel>> {
  lines.map(line => line.map(flat => to_pixel(flat)))
}

fn draw_lines(scene: Scene, class: Str, in_frame: fn(Int) -> List<List<Point>>) -> Html {
  scene.book.lines(class, frame => {
    in_pixels(in_frame(frame).flat_map(line => scene.views[frame].clip_line(line)))
  })
}

// Returns the latest legs, as far as they have been traveled.
fn trail(scene: Scene, route: Route, frame: Int) -> List<List<Point>> {
  now = scene.now(frame)
  end = if route.whereabouts(now) is :heading_to(i) { i + 1 } else { route.reached(now) }
  var legs = List<List<Point>>()
  for i in max(end - trail_legs, 1)..end {
    legs.push(route.leg(i).points_until(route.degrees_covered(i, now)))
  }

  legs
}

// Returns the picture at this point, or nothing if the point is on the far side.
fn pinned(scene: Scene, frame: Int, point: Point, take picture: Html) -> List<Sprite> {
  flat = scene.views[frame].locate(point) else return []
  [Sprite { picture, at: to_pixel(flat) }]
}

fn traveler(scene: Scene, frame: Int) -> List<Sprite> {
  now = scene.now(frame)
  if scene.routes.her.whereabouts(now) is :not_started | :gone { return [] }
  pinned(scene, frame, scene.routes.her.position(now), "<use href='#traveler'/>")
}

fn card(scene: Scene, frame: Int) -> List<Sprite> {
  now = scene.now(frame)
  if scene.routes.carrier(now).whereabouts(now) is :not_started | :gone { return [] }
  picture: Html = if scene.routes.has_card(now) {
    "<use href='#card-in-hand'/>"
  } else {
    "<use href='#card'/>"
  }

  pinned(scene, frame, scene.routes.carrier(now).position(now), picture)
}

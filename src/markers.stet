// Draws her marker and the card's.
import markup
import ./flipbook { Sprite }
import ./round_map { is_pinned, pinned }
import ./routes { Route }
import ./scene { Scene }

// There's one marker, where the route is at the frame's instant. But there's none if the route
// hasn't started or is over, or if it's on the far side of the whole globe.
spec fn marks(sprites: [Sprite], scene: Scene, frame: Int, route: Route) -> Bool {
  require 0 <= frame < scene.book.frames

  now = scene.now(frame)
  point = route.position(now)
  view = scene.views[frame]
  if route.whereabouts(now) is :resting(_) | :heading_to(_)
      and (view.is_close_up() or view.faces(point)) {
    sprites.size == 1 and is_pinned(sprites[0], scene, frame, point)
  } else {
    sprites.is_empty()
  }
}

pub fn traveler(scene: Scene, frame: Int) -> List<Sprite> {
  require 0 <= frame < scene.book.frames
  claim marks(result, scene, frame, scene.routes.her)

  now = scene.now(frame)
  if scene.routes.her.whereabouts(now) is :not_started | :gone { return [] }
  pinned(scene, frame, scene.routes.her.position(now), "<use href='#traveler'/>")
}

pub fn card(scene: Scene, frame: Int) -> List<Sprite> {
  require 0 <= frame < scene.book.frames
  claim if scene.story.chase.delivered() is some(at) and at <= scene.now(frame) {
    marks(result, scene, frame, scene.routes.her)
  } else {
    marks(result, scene, frame, scene.routes.card)
  }

  now = scene.now(frame)
  if scene.routes.carrier(now).whereabouts(now) is :not_started | :gone { return [] }
  picture: Html = if scene.routes.has_card(now) {
    "<use href='#card-in-hand'/>"
  } else {
    "<use href='#card'/>"
  }

  pinned(scene, frame, scene.routes.carrier(now).position(now), picture)
}

// Where the round map is on the paper, and how a picture is pinned to a point on it.
import markup
import vectors { vec2 }
import ./flipbook { Pixel, Sprite }
import ./rim { Flat }
import ./scene { Scene }
import ./sphere { Point }

pub const center: Pixel = vec2(366.0, 330.0)
pub const radius = 284.0

pub fn to_pixel(flat: Flat) -> Pixel { center + flat.scale(radius) }

// In this frame the point is in view, and the sprite is on it.
pub spec fn is_pinned(sprite: Sprite, scene: Scene, frame: Int, point: Point) -> Bool {
  scene.views.get(frame) is some(view)
    and view.has_in_view(point)
    and view.locate(point) is some(flat)
    and identical(sprite.at, to_pixel(flat))
}

// Returns the picture at this point, or nothing if the point is out of view.
pub fn pinned(scene: Scene, frame: Int, point: Point, take picture: Html) -> List<Sprite> {
  flat = scene.views[frame].locate(point) else return []
  [Sprite { picture, at: to_pixel(flat) }]
}

// Shows how far things are in a close-up, in the corner below the map.
import markup
import vectors { vec2 }
import ./flipbook { Pixel, Sprite }
import ./plots { Plot }
import ./round_map
import ./scene { Scene }

const earth_radius_km = 6371.0
const min_magnification = 2.0

// The bar runs to the right from here.
const start: Pixel = vec2(40.0, 614.0)
const max_length = 150.0
const tick = 6.0

// This has room for the longest bar, and the words above it.
pub const plot = Plot { left: 36, right: 194, top: 588, bottom: 617 }

// The length is in pixels.
pub data Bar { kilometers: Int, length: F64 }

// Returns the longest bar that fits, for a map whose radius is this many pixels.
fn bar_for(magnification: F64, radius: F64) -> Bar? {
  if magnification < min_magnification { return none }
  pixels_per_km = radius * magnification / earth_radius_km
  kilometers = [100, 200, 500, 1000].last_where(km => F64(km) * pixels_per_km <= max_length)
    else panic("100 km fits at the greatest magnification")
  Bar { kilometers, length: F64(kilometers) * pixels_per_km }
}

pub fn bar_in(scene: Scene, frame: Int) -> Bar? {
  bar_for(scene.views[frame].magnification, round_map.radius)
}

pub fn draw(scene: Scene) -> Html {
  Html.join([
    scene.book.lines("scale-bar", frame => {
      bar = bar_in(scene, frame) else return []
      end = start + vec2(bar.length, 0)
      [[start - vec2(0, tick), start, end, end - vec2(0, tick)]]
    }),
    scene.book.sprites(frame => {
      bar = bar_in(scene, frame) else return []
      [Sprite { picture: "<text class='scale' y='-11'>{bar.kilometers} km</text>", at: start }]
    }),
  ])
}

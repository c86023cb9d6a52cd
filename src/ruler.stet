// Shows how time was squeezed. The top edge of the ruler is screen time and the bottom is true
// time, so a hop is a wedge that narrows to a sliver, and a long stay fans out.
import markup
import vectors { vec2 }
import ./clock
import ./flipbook { Pixel }
import ./scene { Scene }

const left = 130.0
const right = 1240.0
const top = 644.0
const bottom = 680.0

pub fn draw(scene: Scene) -> Html {
  cues = scene.reel.cues
  Html.join(
    List.filled_by(cues.size - 1, i => wedge(scene, cues[i], cues[i + 1]))
      + [legend(scene), scene.book.lines("playhead", frame => [rung(scene, frame)])]
  )
}

// Returns a line down the ruler, from a frame to its instant.
fn rung(scene: Scene, frame: Int) -> List<Pixel> {
  cues = scene.reel.cues
  (first, last) = (cues[0], cues[cues.size - 1])

  // The playhead rests at the ends while the film opens and closes.
  on_screen = across(frame.clamp(first, last), first, last)
  in_truth = across(scene.now(frame), scene.now(first), scene.now(last))
  [
    vec2(on_screen, top),
    vec2(on_screen, top + 7),
    vec2(in_truth, bottom - 7),
    vec2(in_truth, bottom),
  ]
}

fn across(value: Int, first: Int, last: Int) -> F64 {
  require first < last

  left + (right - left) * F64(value - first) / F64(last - first)
}

fn wedge(scene: Scene, start: Int, end: Int) -> Html {
  class = match scene.routes.her.whereabouts(scene.now((start + end) / 2)) {
    :heading_to(_) => "hop"
    :resting(_) => "stay"
    :not_started | :gone => "away"
  }

  corners = rung(scene, start) + rung(scene, end).reversed()
  points = corners.map(corner => "{corner.x.round_to(2)},{corner.y}").join(" ")
  "<polygon class='{class}' points='{points}'/>\n"
}

fn legend(scene: Scene) -> Html {
  first = clock.date_text(clock.utc_date(scene.now(0)))
  last = clock.date_text(clock.utc_date(scene.now(scene.book.frames - 1)))
  """
    <text class='note end' x='{left - 12}' y='{top + 9}'>screen time</text>
    <text class='note end' x='{left - 12}' y='{bottom}'>true time</text>
    <text class='note' x='{left}' y='{bottom + 18}'>{first}</text>
    <text class='note middle' x='{(left + right) / 2}' y='{bottom + 18}'>her hops are in red</text>
    <text class='note end' x='{right}' y='{bottom + 18}'>{last}</text>

    """
}

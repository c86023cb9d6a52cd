// Puts the parts of the picture together as one SVG file.
import markup
import ./calendar
import ./globe
import ./journal
import ./lettering
import ./ruler
import ./scene { Scene }

// The styles, the drawings that sprites use, and the paper with its airmail border.
const stationery: Html = embed "stationery.html"

pub fn draw(scene: Scene) -> Text {
  title = lettering.fit(scene.story.trip.title, 34, 510).at("title", 730, 72)
  parts: List<Html> = [
    stationery,
    title,
    globe.draw(scene),
    calendar.draw(scene),
    journal.draw(scene),
    ruler.draw(scene),
  ]
  svg: Html = """
    <svg xmlns='http://www.w3.org/2000/svg' viewBox='0 0 1280 720' role='img'>
    <title>{scene.story.trip.title}</title>
    <desc>{scene.story.log()}</desc>
    {parts}</svg>

    """
  svg.xml()
}

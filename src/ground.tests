// Compares the land, the grid and the date line in the globe's SVG with the atlas.
import ./atlas { Site, coasts, is_land, strokes_of, touches }
import ./earth { Earth }
import ./samples { Spot, Tour, grand_tour, is_filled }
import ./screening { Film }

fn Film.check_land(self, every_nth: Int) {
  outlines = coasts()
  for frame in 0..@book.frames by every_nth {
    (atlas, loops) = (@atlas(frame), @still(frame).lines["land"])
    expect loops.all(corners => corners.first() == corners.last())  // Or the coast has a gap.
    edges = strokes_of(loops)
    for corner in outlines.flat_map(corners => corners.filter(site => atlas.clearance(site) > 0)) {
      expect touches(edges, atlas.pixel(corner))
    }

    for north in -85..90 by 10 {
      for east in -180..180 by 12 {
        site = Site.from_degrees(F64(north), F64(east) + 0.05)
        if atlas.clearance(site) > 0 and not touches(edges, atlas.pixel(site)) {
          expect is_filled(loops, atlas.pixel(site)) == is_land(outlines, site)
        }
      }
    }
  }
}

test "the land turns with the towns, and the far side's doesn't show through the sea" {
  set_time_limit(120s)
  Film(grand_tour()).check_land(83)
}

// A line every 30 degrees, each way.
fn grid_lines() -> List<List<Site>> {
  var lines = List<List<Site>>()
  for east in 0..360 by 30 {
    lines.push(List.filled_by(91, step => Site.from_degrees(F64(2 * step - 90), F64(east))))
  }

  for north in -60..=60 by 30 {
    lines.push(List.filled_by(721, step => Site.from_degrees(F64(north), F64(step) / 2)))
  }

  lines
}

fn Film.check_grid(self, every_nth: Int) {
  corners = Earth().date_line
  stretches = List.filled_by(corners.size - 1, i => {
    List.filled_by(4, step => Site.under(corners[i].mix(corners[i + 1], F64(step) / 3)))
  })

  for frame in 0..@book.frames by every_nth {
    (still, atlas) = (@still(frame), @atlas(frame))
    expect atlas.flaw_in_lines(still.lines["grid"], grid_lines()) is none
    expect atlas.flaw_in_lines(still.lines["date-line"], stretches) is none
  }
}

test "the grid and the date line turn with the towns, and stop at the rim" {
  set_time_limit(120s)
  Film(grand_tour()).check_grid(83)
}

test "in a close-up, the grid, the date line and the land have the towns' scale" {
  set_time_limit(120s)
  middle =
    each(Spot { north: 60, east: 30 }, Spot { north: 65, east: -169 }, Spot { north: 30, east: 32 })
  film = Film(Tour { middle, reach: 1, stops: 2, caught_at: 2, seed: 0 }.text(), limit: 30)
  expect film.atlas(film.footage.last_frame()).times == 30
  film.check_grid(7)
  film.check_land(7)
}

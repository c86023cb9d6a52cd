// Follows each town's name through the globe's SVG, to see that it doesn't flicker.
import ./samples { CrowdedTour, ShortRamble }
import ./screening { Film }
import ./zoom { Limit }

fn Film.check_names_are_steady(self) {
  for _, career in @careers {
    for frame in 0..@footage.last_two_seconds() {
      takes_a_side = career.changes_in(frame) and career.ways[frame] is not none
      expect not (takes_a_side and career.has_just_changed(frame))
    }
  }
}

test "for a second after a name changes it can only go, however the map moves" (
  ramble: ShortRamble,
  limit: Limit,
) {
  set_time_limit(120s)
  Film(ramble.text(), limit: limit).check_names_are_steady()
}

test "among crowded towns, a name can only go for a second after it changes" (
  tour: CrowdedTour,
  limit: Limit,
) {
  set_time_limit(120s)
  Film(tour.text(), limit: limit).check_names_are_steady()
}

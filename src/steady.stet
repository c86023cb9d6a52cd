// Keeps the towns' names from flickering as the map moves.
import ./names { Label, Name, Plot, Side, Town }
import ./pacing { frames_per_second }

// The side that each name was on in the frame before, if it was shown, and the latest frame in
// which it appeared, went or changed sides.
pub type History { sides: Map<Name, Side>, changed_in: Map<Name, Int> }

pub fn History.new() -> History { History { sides: Map(), changed_in: Map() } }

// Takes each frame in turn. For a second after a name has changed, it can only keep its side or go.
// Those names choose first, so that one only goes if it must.
pub fn History.place(edit self, frame: Int, towns: [Town], obstacles: [Plot]) -> List<Label> {
  claim names.is_tidy(result, towns, obstacles)

  // Nothing appears or changes sides within 25 frames of its last change.
  claim every label in result {
    if (old @changed_in).get(label.name) is some(changed) and frame < changed + 25 {
      (old @sides).get(label.name) == label.side
    }
  }

  // The history misses no change, and makes none up.
  claim every name: Name {
    is_same = @sides.get(name) == (old @sides).get(name)
    @changed_in.get(name) == if is_same { (old @changed_in).get(name) } else { frame }
  }

  claim every name, side in @sides {
    any label in result { label.name == name and label.side == side }
  }

  claim every label in result { @sides.has(label.name) }

  var held = List<Town>(), others = List<Town>()
  for town in towns {
    if @changed_in.get(town.name) is some(changed) and frame < changed + frames_per_second {
      held.push(Town { ..town, sides: Side.all.filter(side => @sides.get(town.name) == side) })
    } else {
      others.push(town)
    }
  }

  labels = names.place(held + others, obstacles)
  @record(frame, Map.of(labels, label => (label.name, label.side)))
  labels
}

fn History.record(edit self, frame: Int, take sides: Map<Name, Side>) {
  for name in @sides.keys() + sides.keys() {
    if sides.get(name) != @sides.get(name) { @changed_in[name] = frame }
  }

  @sides = sides
}

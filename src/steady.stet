// Keeps the towns' names from flickering as the map moves.
import ./labels { Label, Name, Side, Town }
import ./names
import ./pacing { frames_per_second }
import ./plots { Plot }

// The side that each name was on in the frame before, if it was shown, and the latest frame in
// which it appeared, went or changed sides.
pub type History { sides: Map<Name, Side>, changed_in: Map<Name, Int> }

pub fn History.new() -> History { History { sides: Map(), changed_in: Map() } }

// Nothing appears or changes sides within 25 frames of its last change.
spec fn History.allows(self, frame: Int, name: Name, side: Side) -> Bool {
  if @changed_in.get(name) is some(changed) and frame < changed + 25 { @sides.get(name) == side }
}

// It has the sides of just these labels.
spec fn History.shows(self, labels: [Label]) -> Bool {
  (every label in labels { @sides.has(label.name) }) and every name, side in @sides {
    any label in labels { label.name == name and label.side == side }
  }
}

// It misses no change in this frame, and makes none up.
spec fn History.follows(self, before: History, frame: Int) -> Bool {
  every name: Name {
    is_same = @sides.get(name) == before.sides.get(name)
    @changed_in.get(name) == if is_same { before.changed_in.get(name) } else { frame }
  }
}

// Takes each frame in turn.
pub fn History.place(edit self, frame: Int, towns: [Town], obstacles: [Plot]) -> List<Label> {
  claim names.is_tidy(result, towns, obstacles)
  claim every label in result { (old self).allows(frame, label.name, label.side) }
  claim @shows(result) and @follows(old self, frame)

  labels = names.place(@hold(frame, towns), obstacles)
  @record(frame, labels)
  labels
}

// For a second after a name has changed, it can only keep its side or go. Those names choose first,
// so that one only goes if it must.
fn History.hold(self, frame: Int, towns: [Town]) -> List<Town> {
  claim every town in result {
    any given in towns { identical(town.at, given.at) }
  }

  claim every town in result {
    every side in town.sides { @allows(frame, town.name, side) }
  }

  var held = List<Town>(), others = List<Town>()
  for town in towns {
    if @changed_in.get(town.name) is some(changed) and frame < changed + frames_per_second {
      held.push(Town {
        ..town,
        sides: if @sides.get(town.name) is some(side) { [side] } else { [] },
      })
    } else {
      others.push(town)
    }
  }

  held + others
}

fn History.record(edit self, frame: Int, labels: [Label]) {
  claim @shows(labels) and @follows(old self, frame)

  var sides = Map<Name, Side>()
  for label in labels { sides[label.name] = label.side }

  shown = @sides.keys() + sides.keys()
  for i, name in shown {
    invariant every other: Name {
      is_changed = shown[..i].has(other) and sides.get(other) != @sides.get(other)
      @changed_in.get(other) == if is_changed { frame } else { (old @changed_in).get(other) }
    }

    if sides.get(name) != @sides.get(name) { @changed_in[name] = frame }
  }

  @sides = sides
}

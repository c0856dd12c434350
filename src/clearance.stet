// Decides whether a move may be issued.
import server/store
import ./geometry { Design, Stretch }
import ./stage { Stage }

pub type Stages = store.Table<Text, Stage>

// Whether a stage can follow a path without touching any other, wherever that may be.
pub spec fn is_clear(stages: Stages, name: Str, design: Design, path: Stretch) -> Bool {
  every other: Text {
    other == name or not is_in_the_way(stages, other, design, path)
  }
}

spec fn is_in_the_way(stages: Stages, name: Str, design: Design, path: Stretch) -> Bool {
  stages.row(name) is some(other) and not cannot_touch(design, path, other)
}

spec fn cannot_touch(design: Design, path: Stretch, other: Stage) -> Bool {
  match other.whereabouts {
    :lost(_) => false
    :resting(at) => geometry.never_touch(design, path, other.design, Stretch { from: at, to: at })
    :underway(move) => geometry.never_touch(design, path, other.design, move.path)
  }
}

// The other stages that a stage might touch along a path.
pub fn obstructions(stages: Stages, name: Str, design: Design, path: Stretch) -> List<Text> {
  claim result.is_empty() == is_clear(stages, name, design, path)

  var found = List<Text>()
  names = stages.all().keys()
  for done, other_name in names {
    invariant every i in 0..done {
      if found.is_empty() and names[i] != name { not is_in_the_way(stages, names[i], design, path) }
    }

    other = stages.get(other_name) else panic("its name has just been listed")
    if other_name != name and not is_out_of_the_way(other, design, path) { found.push(other_name) }
  }

  found
}

fn is_out_of_the_way(other: Stage, design: Design, path: Stretch) -> Bool {
  claim result == cannot_touch(design, path, other)

  other.occupied() is some(stretch) and geometry.stay_apart(design, path, other.design, stretch)
}

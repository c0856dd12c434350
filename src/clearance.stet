// Decides whether a move may be issued.
import server/store
import ./geometry { Design, Stretch }
import ./stage { Stage }

pub type Stages = store.Table<Text, Stage>

// The other stages that a stage might touch along a path.
pub fn obstructions(stages: Stages, name: Str, design: Design, path: Stretch) -> List<Text> {
  stages.all().to_list().filter_map(((other_name, other)) => {
    if other_name == name or is_out_of_the_way(other, design, path) { none } else { other_name }
  })
}

fn is_out_of_the_way(other: Stage, design: Design, path: Stretch) -> Bool {
  other.occupied() is some(stretch) and geometry.stay_apart(design, path, other.design, stretch)
}

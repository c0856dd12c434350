// A saved arrangement: the positions that some of the stages should have.
import json { Json }
import ./geometry { Design, Position }

pub type Positions = Map<Text, Position> where it.size >= 1, "has to name a stage"
pub data Arrangement is Json { positions: Positions }

// Whether the arrangement still makes sense if a stage has this design, or none once it's removed.
pub fn Arrangement.allows(self, stage: Str, design: Design?) -> Bool {
  position = @positions.get(stage) else return true
  design is some(known) and known.travel.has(position)
}

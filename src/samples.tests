// Stages for the tests of several modules.
import ./geometry { Axis, Design, Extent, Millimeters, Outline, Travel }

pub fn extent(low: Int, high: Int) -> Extent {
  Extent {
    min: Millimeters.units(low * 1_000_000_000),
    max: Millimeters.units(high * 1_000_000_000),
  }
}

// A 10 mm cube whose corner is at (x, y) at step 0, and which travels 100 steps of 1 mm.
pub fn cube(x: Int, y: Int, axis: Axis, parking: List<Int> = []) -> Design {
  Design {
    box: Outline { x: extent(x, x + 10), y: extent(y, y + 10), z: extent(0, 10) },
    axis,
    mm_per_step: 1,
    travel: Travel { min: 0, max: 100 },
    parking: parking.map(spot => spot),
  }
}

// A stage as an engineer describes it: a box that slides along one axis.
import json { Json }

// A length, exact to a picometer, since a microstep is seldom a whole number of nanometers.
pub type Millimeters = Decimal(9)

// These ranges are a kilometer, a millimeter a step, and a controller's 32-bit counter.
pub type Coordinate = Millimeters where -1_000_000 <= it <= 1_000_000
pub type StepLength = Millimeters where -1 <= it <= 1 and it != 0, "must be -1 to 1, and not 0"
pub type Position = Int where -2_147_483_648 <= it <= 2_147_483_647

pub type Axis = x | y | z

pub data Extent { min: Coordinate, max: Coordinate } where min <= max, "min can't be above max"
pub data Outline { x: Extent, y: Extent, z: Extent }
pub data Travel { min: Position, max: Position } where min <= max, "min can't be above max"

pub fn Travel.has(self, steps: Int) -> Bool { @min <= steps <= @max }

pub const max_parking = 8
pub type Parking = List<Position> where it.size <= max_parking, "can have at most 8 positions"

// `box` is where the stage is at step 0. A negative `mm_per_step` runs against the axis.
pub data Design {
  box: Outline,
  axis: Axis,
  mm_per_step: StepLength,
  travel: Travel,
  parking: Parking = [],
} where parking.all(spot => travel.has(spot)), "parking has to be within the travel limits"

pub Design is Json

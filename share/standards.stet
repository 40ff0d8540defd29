// The figures that the chief engineer sets for the whole town.
import ./measures { Meters }
import ./services { Service }
import ./street { Ground }

pub type Gap = Meters where 0 <= it <= 10, "Enter a gap from 0 to 10 m."
pub type WorkingRoom = Meters where 0 <= it <= 2, "Enter from 0 to 2 m."
pub type Bedding = Meters where 0 <= it <= 1, "Enter from 0 to 1 m."
pub type GroundBetween = Meters where 0 <= it <= 10, "Enter from 0 to 10 m."

// How far a trench's wall leans out for each meter that it rises.
pub type Slope = Meters where 0 <= it <= 3, "Enter from 0 to 3 m."

pub data Gaps {
  water_water: Gap,
  water_sewer: Gap,
  water_power: Gap,
  water_telephone: Gap,
  sewer_sewer: Gap,
  sewer_power: Gap,
  sewer_telephone: Gap,
  power_power: Gap,
  power_telephone: Gap,
  telephone_telephone: Gap,
}

pub fn Gaps.between(self, one: Service, other: Service) -> Gap {
  match (one, other) {
    (:water, :water) => @water_water
    (:water, :sewer) | (:sewer, :water) => @water_sewer
    (:water, :power) | (:power, :water) => @water_power
    (:water, :telephone) | (:telephone, :water) => @water_telephone
    (:sewer, :sewer) => @sewer_sewer
    (:sewer, :power) | (:power, :sewer) => @sewer_power
    (:sewer, :telephone) | (:telephone, :sewer) => @sewer_telephone
    (:power, :power) => @power_power
    (:power, :telephone) | (:telephone, :power) => @power_telephone
    (:telephone, :telephone) => @telephone_telephone
  }
}

// `working_room` is on each side of a line, and `bedding` is under it.
pub data Digging {
  working_room: WorkingRoom,
  bedding: Bedding,
  sand_slope: Slope,
  gravel_slope: Slope,
  rock_slope: Slope,
  ground_between: GroundBetween = 1,  // at the surface, between two trenches that are open at once
}

pub fn Digging.slope_in(self, ground: Ground) -> Slope {
  match ground {
    :sand => @sand_slope
    :gravel => @gravel_slope
    :rock => @rock_slope
  }
}

pub data Standards { gaps: Gaps, digging: Digging }

// What a new town goes by until its chief has saved their own. These are from no code of practice.
pub const placeholders = Standards {
  gaps: Gaps {
    water_water: 0.3,
    water_sewer: 1.5,
    water_power: 0.6,
    water_telephone: 0.4,
    sewer_sewer: 0.45,
    sewer_power: 1,
    sewer_telephone: 0.75,
    power_power: 0.25,
    power_telephone: 0.5,
    telephone_telephone: 0.1,
  },
  digging: Digging {
    working_room: 0.25,
    bedding: 0.1,
    sand_slope: 1,
    gravel_slope: 0.5,
    rock_slope: 0.1,
  },
}

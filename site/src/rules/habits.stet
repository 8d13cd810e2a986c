// The four things that the gardener decides. None of them names a plant or a seed.
import json { Json }

pub const first_day = 1
pub const last_day = 30
pub const hardest_swirl = 10
pub const deepest = 8

// A day of the summer.
pub type Day = Int where first_day <= it <= last_day
pub type Tool = beat | cut
pub type Swirl = Int where 0 <= it <= hardest_swirl

// In centimeters. At 0 the seed lies on the surface.
pub type Depth = Int where 0 <= it <= deepest

pub data Habits { day: Day = 18, tool: Tool = :cut, swirl: Swirl = 5, depth: Depth = 3 }
pub Habits is Json
pub Tool is Json

// The habits that are set by a number.
pub table Dial | least: Int | most: Int {
  day          | first_day  | last_day
  swirl        | 0          | hardest_swirl
  depth        | 0          | deepest
}

pub fn Habits.setting(self, dial: Dial) -> Int {
  match dial {
    :day => @day
    :swirl => @swirl
    :depth => @depth
  }
}

pub fn Habits.having(self, dial: Dial, setting: Int) -> Habits {
  require dial.least <= setting <= dial.most
  claim result.tool == @tool and every each: Dial {
    result.setting(each) == if each == dial { setting } else { @setting(each) }
  }

  match dial {
    :day => Habits { ..self, day: setting }
    :swirl => Habits { ..self, swirl: setting }
    :depth => Habits { ..self, depth: setting }
  }
}

import ../rules/genes { Genes }
import ../rules/habits { Habits }
import ../rules/harvest { Outcome }
import ./paint { Point }

// All that one frame shows. Every seed that's drawn is one of `outcomes`, which are in the order of
// their places on the plants.
pub data Shot {
  plants: [Genes],
  outcomes: [Outcome],
  habits: Habits,
  season: Int,
  // The day that's shown, which glides toward the day of the harvest.
  day: F64,
  // How much of the current step has played out, from 0 to 1.
  progress: F64,
  // The clock for breezes and clouds.
  seconds: F64,
  // How far the hand has pulled the tray, and turned what's in it.
  tray_offset: Point,
  tray_spin: F64,
}

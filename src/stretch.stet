// A stretch of the day, such as pradosha, as a temple's file defines it.
import json { Json }

pub type Period = day | night | night_before
pub Period is Json

pub type Part = Int where 1 <= it <= 60

// The period is cut into equal parts, and the stretch has those from `first` to `last`.
pub data Stretch is Json { of: Period, parts: Part, first: Part, last: Part }
  where first <= last <= parts, "needs first <= last <= parts"

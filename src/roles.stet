// The kinds of account. Curriculum writers have a teacher's.
import json { Json }

// `rank` is the role as server/members stores it. A higher one includes those below it.
pub table Role | rank: Int {
  pupil        | 0
  teacher      | 1
  admin        | 2
}

pub Role is Json

pub fn is_teacher(rank: Int) -> Bool { rank >= Role.teacher.rank }

// Who is asking.
pub data Viewer { id: Text, is_teacher: Bool }

pub fn Viewer.new(id: Str, rank: Int) -> Viewer { Viewer { id, is_teacher: is_teacher(rank) } }

// What's saved: each round's groups, who was left out, and who came.
import json { Json }
import ./roster { Id }
import ./schedule { Period }

pub type Members = List<Id> where 2 <= it.size <= 3

// `met` lists those who came, which in a trio may be only two.
pub type Attendance = unknown | met(Members) | missed

pub data Group { members: Members, time: Moment, attendance: Attendance = :unknown }

// These are for the office manager, and never go in an invitation.
pub table Reason  | explanation: Str {
  alone           | "nobody else is available"
  no_shared_hours | "shares no half hour of working time with anyone available"
  excluded        | "exclusions rule out everyone who shares their hours"
  no_place        | "everyone they could meet is in a group that can't take them"
}

pub data Unmatched { id: Id, reason: Reason }

pub data Round {
  period: Period,
  groups: List<Group> = [],
  unmatched: List<Unmatched> = [],
  away: List<Id> = [],
}

// The rounds are in order, and don't overlap.
pub data History { rounds: List<Round> = [] }

pub History is Json { is_saved = true }

pub fn Group.is_upcoming(self, now: Moment) -> Bool { @attendance is :unknown and @time > now }

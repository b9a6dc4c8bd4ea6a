// The judges, and which cases each may hear.
import ./names { Name }

// `share` is how many cards the judge adds to a deck. A judge on leave is dealt nothing new, but
// is still eligible, so that nobody escapes them by refiling while they're away.
pub table Duty   | share: Size {
  full           | 8
  three_quarters | 6
  half           | 4
  quarter        | 2
  on_leave       | 0
  retired        | 0
}

// `conflicts` has the parties and lawyers whose cases the judge may not hear, by their names' keys.
pub data Judge { name: Text, duty: Duty, conflicts: Map<Text, Text> }

pub fn Judge.new(name: Str, duty: Duty, conflicts: [Name]) -> Judge {
  Judge { name, duty, conflicts: Map.of(conflicts, each => (names.key(each), each)) }
}

// `involved` has the key of each party and lawyer in a case.
pub fn Judge.is_eligible(self, involved: [Text]) -> Bool {
  claim result == (@duty is not :retired and every key in involved { not @conflicts.has(key) })

  @duty is not :retired and not @has_conflict(involved)
}

pub fn Judge.has_conflict(self, involved: [Text]) -> Bool {
  involved.any(key => @conflicts.has(key))
}

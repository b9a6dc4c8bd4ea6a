// The judges, and which cases each may hear.
import server/store
import ./dealer { Share }
import ./names { Name }

// `share` is how many turns the judge is given in each round. A judge on leave is dealt nothing
// new, but is still eligible, so that nobody escapes them by refiling while they're away.
pub table Duty   | share: Size {
  full           | 8
  three_quarters | 6
  half           | 4
  quarter        | 2
  on_leave       | 0
  retired        | 0
}

// `conflicts` has the parties and lawyers whose cases the judge may not hear, as they were typed.
pub data Judge { name: Text, duty: Duty, conflicts: Set<Text>, conflict_keys: Set<Text> }

pub Judge is store.Row {
  version = 4
  fn upgrade(take old: JudgeV3) -> Judge {
    _ = old.conflict_keys  // They're made again, by today's rules.
    judge_with(old.name, old.duty, old.conflicts.keys())
  }
}

// Its keys are from when a name had only one spacing, and ™ was two letters.
data JudgeV3 { name: Text, duty: Duty, conflicts: Set<Text>, conflict_keys: Set<Text> }

pub JudgeV3 is store.Row {
  version = 3
  fn upgrade(take old: JudgeV2) -> JudgeV3 {
    JudgeV2 { name, duty, conflicts, conflict_keys } = take old
    JudgeV3 { name, duty, conflicts, conflict_keys }
  }
}

// Its keys are from when a name had only one reading, and kept letters such as ø.
data JudgeV2 { name: Text, duty: Duty, conflicts: Set<Text>, conflict_keys: Set<Text> }

pub JudgeV2 is store.Row {
  version = 2

  // The last upgrade makes the keys.
  fn upgrade(take old: JudgeV1) -> JudgeV2 {
    conflicts = Set.of(old.conflicts.values())
    JudgeV2 { name: old.name, duty: old.duty, conflicts, conflict_keys: Set() }
  }
}

// Its conflicts are under keys that still have words such as "company".
data JudgeV1 { name: Text, duty: Duty, conflicts: Map<Text, Text> }
pub JudgeV1 is store.Row

pub fn Judge.new(name: Str, duty: Duty, conflicts: [Name]) -> Judge {
  judge_with(name, duty, names.without_repeats(conflicts))
}

fn judge_with(name: Str, duty: Duty, conflicts: [Text]) -> Judge {
  Judge { name, duty, conflicts: Set.of(conflicts), conflict_keys: Set.of(names.keys(conflicts)) }
}

// `involved` has the key of each party and lawyer in a case.
pub fn Judge.is_eligible(self, involved: [Text]) -> Bool {
  claim result == (@duty is not :retired and every key in involved { not @conflict_keys.has(key) })

  @duty is not :retired and not involved.any(key => @conflict_keys.has(key))
}

// How the judges stand toward one case. `shares` has those who are in the decks, and `barred` those
// of them who aren't eligible.
pub type Bench {
  pub readonly eligible: Set<Text> = Set(),
  pub readonly conflicted: List<Text> = [],
  pub readonly shares: Map<Text, Share> = Map(),
  pub readonly barred: Set<Text> = Set(),
}
  claim every id, _ in @shares { @barred.has(id) or @eligible.has(id) }

// To be among the `recused` counts as a conflict.
pub fn Bench.new(roster: Map<Text, Judge>, involved: [Text], recused: Set<Text>) -> Bench {
  claim every id: Text {
    result.eligible.has(id)
      == (roster.get(id) is some(judge) and judge.is_eligible(involved) and not recused.has(id))
  }

  // Nobody on duty is left out of the decks, or barred without cause.
  claim every id, judge in roster {
    if judge.duty.share > 0 {
      result.shares.get(id) is some(share) and share == judge.duty.share
    }
  }

  claim every id in result.barred { not result.eligible.has(id) }

  // The day's list gets just the judges who have a conflict, which include all who are barred.
  claim every id: Text {
    result.conflicted.has(id)
      == (roster.get(id) is some(judge)
        and judge.duty is not :retired
        and (not judge.is_eligible(involved) or recused.has(id)))
  }

  claim every id in result.barred { result.conflicted.has(id) }

  var bench = Bench {}
  for id, judge in roster {
    invariant every barred in bench.barred {
      not _rest.has(barred) and not bench.eligible.has(barred)
    }

    if judge.is_eligible(involved) and not recused.has(id) {
      bench.eligible.add(id)
    } else if judge.duty is not :retired {
      bench.conflicted.push(id)
    }

    // Those who are on leave, or retired, have no share.
    if Share.of(judge.duty.share) is some(share) {
      bench.shares[id] = share
      if not bench.eligible.has(id) { bench.barred.add(id) }
    }
  }

  bench
}

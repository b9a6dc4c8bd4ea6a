// Which earlier case a new one follows. Cases that are still live count too, or a litigant could
// file several times over and keep the copy whose judge they liked.

// An earlier case that shares a dispute with the new one. `is_exact` if it has just the same sides.
pub data Precedent { case: Int, judge: Text, is_withdrawn: Bool, is_exact: Bool }

// What one of README.md's first three steps finds for a case.
pub type Finding =
  | follow(Precedent)
  | refer(List<Int>)  // the earlier cases that the registrar is asked about
  | next_step         // It found no eligible judge.

// Takes step 1 if an earlier case has the same parties, and otherwise step 2. A referral has an
// earlier case for each of the judges that the registrar has to choose between.
//
// `chosen` is the earlier case that the registrar picked, if they've been asked. It only settles a
// choice between judges, and needn't be among `earlier`.
pub fn choose(earlier: [Precedent], eligible: Set<Text>, chosen: Precedent? = none) -> Finding {
  claim if result is :follow(followed) {
    (earlier.has(followed) or chosen == followed) and eligible.has(followed.judge)
  }

  // A refiled case goes to the first of its judges who isn't disqualified.
  claim every original in earlier {
    if original.is_exact and original.is_withdrawn and eligible.has(original.judge) {
      result is :follow(followed)
        and earlier.has(followed)
        and followed.is_exact
        and followed.is_withdrawn
        and followed.case <= original.case
    }
  }

  // Filing again never wins a fresh draw while an earlier judge could take the case.
  claim (result is :next_step) == every each in earlier { not eligible.has(each.judge) }

  // Adding or dropping parties never takes a case from one earlier judge to another by itself.
  claim if result is :follow(followed) and not followed.is_exact and chosen != followed {
    every each in earlier { each.judge == followed.judge or not eligible.has(each.judge) }
  }

  // The registrar is only asked if there's a choice.
  claim if result is :refer(_) {
    any one in earlier {
      any other in earlier {
        one.judge != other.judge and eligible.has(one.judge) and eligible.has(other.judge)
      }
    }
  }

  open = earlier.filter(each => eligible.has(each.judge))
  closest = open.min_by(each => each.distance()) else return :next_step
  if closest.is_exact or open.all(each => each.judge == closest.judge) { return :follow(closest) }
  if chosen is some(picked) and eligible.has(picked.judge) { return :follow(picked) }

  :refer(closest_of_each_judge(open))
}

fn Precedent.distance(self) -> (Int, Int, Int) {
  (Int(not @is_exact), Int(not @is_withdrawn), @case)
}

fn closest_of_each_judge(earlier: [Precedent]) -> List<Int> {
  var closest = Map<Text, Int>()
  for each in earlier.sorted_by(each => each.distance()) {
    if not closest.has(each.judge) { closest[each.judge] = each.case }
  }

  closest.values().sorted()
}

fn refiled(case: Int, judge: Str) -> Precedent {
  Precedent { case, judge, is_withdrawn: true, is_exact: true }
}

fn duplicate(case: Int, judge: Str) -> Precedent {
  Precedent { ..refiled(case, judge), is_withdrawn: false }
}

fn overlapping(case: Int, judge: Str) -> Precedent {
  Precedent { ..refiled(case, judge), is_exact: false }
}

fn only(judges: [Text]) -> Set<Text> { Set.of(judges) }

test "a refiled case goes to the first of its judges who is eligible" {
  earlier = [refiled(5, "b"), duplicate(1, "c"), refiled(3, "a"), overlapping(2, "d")]
  expect choose(earlier, only(["a", "b", "c", "d"])) == :follow(refiled(3, "a"))
  expect choose(earlier, only(["b", "c", "d"])) == :follow(refiled(5, "b"))
  expect choose(earlier, only(["c", "d"])) == :follow(duplicate(1, "c"))
  expect choose(earlier, only(["d"])) == :follow(overlapping(2, "d"))
  expect choose(earlier, only(["e"])) == :next_step
}

test "a case that joins two judges' disputes is put to the registrar" {
  earlier = [overlapping(4, "a"), overlapping(2, "b"), overlapping(1, "a")]
  expect choose(earlier, only(["a", "b"])) == :refer([1, 2])
  expect choose(earlier, only(["a", "b"]), chosen: overlapping(2, "b"))
    == :follow(overlapping(2, "b"))
  expect choose(earlier, only(["a", "b"]), chosen: overlapping(5, "b"))
    == :follow(overlapping(5, "b"))
  expect choose(earlier, only(["a", "b"]), chosen: overlapping(3, "c")) == :refer([1, 2])
  expect choose(earlier, only(["a"])) == :follow(overlapping(1, "a"))
}

expect choose([], only(["a"])) == :next_step

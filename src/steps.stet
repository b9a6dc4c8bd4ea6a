// README.md's four steps, by which a closing gives one case its judge.
part of closing

// The parties come before what the filing says, or a refiling could name some other case.
fn decide(
  edit state: State,
  edit dealer: Dealer,
  bench: Bench,
  number: Int,
  case: Case,
  caption: Caption,
) -> Outcome {
  proved require caption.is_of(case.filing, state.formal_parties)
  claim if result.judge() is some(judge) { bench.eligible.has(judge) }
  claim if case.withdrawn is none { result.judge() is not none or result is :referred(_) }
  claim if case.withdrawn is not none { result is :withdrawn }

  // A refiled case returns to its judge, or to the first who's eligible if it's had several.
  claim every original: Int {
    every judge in bench.eligible {
      if dispute_record.agree_with_cases(old state)
          and case.withdrawn is none
          and dispute_record.is_original(old state, original, judge, case.filing) {
        result is :refiled(followed)
          and followed.earlier_case <= original
          and dispute_record.is_original(
            old state,
            followed.earlier_case,
            followed.judge,
            case.filing,
          )
      }
    }
  }

  // No case is drawn while a judge who has had the same dispute could take it.
  claim if result is :drawn(_) {
    dispute_search.is_new_to(old state, case.filing, bench.eligible)
  }

  claim is_paid_for(old dealer, dealer, result)

  if case.withdrawn is not none { return :withdrawn }

  // Steps 1 and 2: the same parties, or else the same dispute.
  match disputes.find_by_parties(state, case, caption, bench.eligible) {
    :follow(earlier) => return follow(edit dealer, earlier)
    :refer(earlier_cases) => return refer(:several_earlier_judges, earlier_cases)
    :next_step => {}
  }

  // Step 3: the case that the filing says it's related to.
  match relations.find_by_relation(state, case, bench.eligible) {
    :follow(earlier) => return follow(edit dealer, earlier)
    :refer(earlier_cases) => return refer(:unconfirmed_relation, earlier_cases)
    :next_step => {}
  }

  // Step 4: the draw.
  draw(edit state, edit dealer, bench, number, case)
}

fn refer(reason: Reason, take earlier_cases: List<Int>) -> Outcome {
  :referred(Referral { reason, earlier_cases })
}

fn follow(edit dealer: Dealer, earlier: Precedent) -> Outcome {
  claim is_paid_for(old dealer, dealer, result)

  dealer.charge(earlier.judge)
  followed = Followed { judge: earlier.judge, earlier_case: earlier.case }
  if earlier.is_withdrawn { :refiled(followed) } else { :related(followed) }
}

fn draw(edit state: State, edit dealer: Dealer, bench: Bench, number: Int, case: Case) -> Outcome {
  claim is_paid_for(old dealer, dealer, result)

  // The dealer is told who's really on duty and barred, and its answer is the outcome.
  claim before Dealer.deal(_, dealt_case, shares, barred, _) {
    dealt_case == number and identical(shares, bench.shares) and identical(barred, bench.barred)
  }

  claim (result is :drawn(_)) == any judge, _ in bench.shares { not bench.barred.has(judge) }
  claim if result is :drawn(drawn) {
    dealer.record().last() is some(last)
      and (last.case, last.judge, last.skipped) == (number, drawn.judge, drawn.skipped)
      and drawn.deck == dealer.decks_started()
  }

  case_type = case.filing.case_type
  fresh_seed = codec.hex(Random.bytes(32))
  dealt = dealer.deal(number, bench.shares, bench.barred, fresh_seed)
    else return refer(:no_eligible_judge, [])
  if dealt.finished is some(deck) { state.finished_decks.insert((case_type, deck.number), deck) }

  :drawn(Drawn { judge: dealt.draw.judge, deck: dealt.deck, skipped: dealt.draw.skipped })
}

// The judge who gets the case uses one turn, and any other turns come with a new deck.
spec fn is_paid_for(before: Dealer, after: Dealer, outcome: Outcome) -> Bool {
  after.decks_started() >= before.decks_started() and every judge: Text {
    given = after.turns_owed(judge) - before.turns_owed(judge) + Int(outcome.judge() == judge)
    given == 0 or (given > 0 and after.decks_started() > before.decks_started())
  }
}

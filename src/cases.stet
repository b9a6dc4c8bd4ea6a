// A case, from its filing to its outcome.
import json { Json }
import time { Date }
import ./names
import ./stamp { Stamp }

// What a typist enters. It never changes. A matter with only one side has no defendants.
pub data Filing {
  case_type: Text,
  plaintiffs: List<Text>,
  defendants: List<Text>,
  lawyers: List<Text>,
  related_to: Int? = none,
}

pub Filing is Json

// Returns the key of each party and lawyer.
pub fn Filing.involved(self) -> List<Text> { names.keys(@plaintiffs + @defendants + @lawyers) }

// What a closing did with a case. `withdrawn` is for one that was withdrawn before it was dealt.
pub type Outcome =
  | drawn(Drawn)
  | refiled(Followed)
  | related(Followed)
  | referred(Referral)
  | withdrawn

pub Outcome is Json { tag = :member("kind") }

// `skipped` is the cards that came up first, for judges who have a conflict.
pub data Drawn { judge: Text, deck: Int, skipped: List<Text> }

pub data Followed { judge: Text, earlier_case: Int }

pub type Reason = no_eligible_judge | several_earlier_judges | unconfirmed_relation

// `earlier_cases` is those that the case might follow.
pub data Referral { reason: Reason, earlier_cases: List<Int> = [] }
pub Referral is Json

// Whether the registrar may answer that the case follows this earlier one, or none.
pub fn Referral.allows(self, follows: Int?) -> Bool {
  claim if result and follows is some(earlier) { @earlier_cases.has(earlier) }

  // A fresh draw is just what someone who refiles is hoping for.
  if follows is some(earlier) {
    @earlier_cases.has(earlier)
  } else {
    @reason is not :several_earlier_judges
  }
}

// The registrar's answer to a referral, which sends the case to the next closing.
pub data Ruling { referral: Referral, follows: Int?, made: Stamp }
pub Ruling is Json

pub fn Outcome.judge(self) -> Text? {
  match self {
    :drawn(drawn) => drawn.judge
    :refiled(followed) | :related(followed) => followed.judge
    :referred(_) | :withdrawn => none
  }
}

// A judge, with the closing and the outcome that gave them a case.
pub data Assignment { judge: Text, day: Date, outcome: Outcome }

// `day` is the day at whose closing it's dealt, and `outcome` is none until then. A ruling or a
// recusal sends it to another closing.
pub data Case {
  filing: Filing,
  typist_id: Text,
  entered: Stamp,
  day: Date,
  outcome: Outcome? = none,
  rulings: List<Ruling> = [],
  withdrawn: Stamp? = none,
  former_judges: List<Assignment> = [],  // those who were recused, oldest first
}

pub fn Case.judge(self) -> Text? { (try @outcome).judge() }

pub fn Case.assignment(self) -> Assignment? {
  Assignment { judge: try @judge(), day: @day, outcome: try @outcome }
}

// Every judge that the case has had, oldest first.
pub fn Case.assignments(self) -> List<Assignment> {
  if @assignment() is some(current) { @former_judges + [current] } else { @former_judges }
}

pub spec fn Case.was_drawn_from(self, case_type: Text, deck: Int) -> Bool {
  @filing.case_type == case_type
    and ((@outcome is some(:drawn(drawn)) and drawn.deck == deck)
      or any former in @former_judges { former.outcome is :drawn(drawn) and drawn.deck == deck })
}

// The judge who has used a turn on this case. A withdrawal or a recusal gives the turn back.
pub fn Case.charged_to(self) -> Text? {
  if @withdrawn is none { @judge() } else { none }
}

pub fn Case.recused(self) -> List<Text> { @former_judges.map(former => former.judge) }

pub fn Case.is_sealed(self) -> Bool {
  @outcome is none and @rulings.is_empty() and @former_judges.is_empty()
}

pub fn Case.open_referral(self) -> Referral? {
  if @withdrawn is none and @outcome is some(:referred(referral)) { referral } else { none }
}

// Whether the registrar last ruled that this case follows the earlier one, or that it's drawn
// instead. It's none if they've done neither. Choosing another case says nothing of this one.
pub fn Case.verdict_on(self, earlier: Int) -> Bool? {
  ruling = try @rulings.last_where(each => {
    each.referral.earlier_cases.has(earlier) and (each.follows is none or each.follows == earlier)
  })

  ruling.follows == earlier
}

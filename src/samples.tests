// Filings and cases for the tests that have no server.
import time { Date }
import ./cases { Case, Filing }
import ./stamp { Stamp }

pub const today = Date { year: 1970, month: 1, day: 1 }
pub const signed = Stamp { by: "tia", at: Moment.epoch() }

pub fn filing(plaintiffs: [Text], defendants: [Text], case_type: Str = "civil") -> Filing {
  Filing { case_type, plaintiffs, defendants, lawyers: [] }
}

// Returns a case that's waiting for today's closing.
pub fn waiting_case(plaintiffs: [Text], defendants: [Text], case_type: Str = "civil") -> Case {
  Case {
    filing: filing(plaintiffs, defendants, case_type),
    typist_id: "tia",
    entered: signed,
    day: today,
  }
}

// A case, from its filing to its outcome.
import json { Json }
import time { Date }
import ./stamp { Stamp }

// What a typist enters. It never changes. A matter with only one side has no defendants.
pub data Filing {
  case_type: Text,
  plaintiffs: List<Text>,
  defendants: List<Text>,
  lawyers: List<Text>,
}

pub Filing is Json

// `day` is the day at whose closing it's dealt.
pub data Case {
  filing: Filing,
  typist_id: Text,
  entered: Stamp,
  day: Date,
  withdrawn: Stamp? = none,
}

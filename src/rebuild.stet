// Makes the records of disputes and of recusals from the cases, at the first start on data whose
// names were compared by older rules.
import server/rules
import ./dispute_record
import ./recusal_record
import ./state { database }

// This many of the largest rows still fit in one change.
const cases_per_change = 4

// This has to end before the server listens. Remembering a case twice does no harm, so after a
// crash it just begins again.
pub fn complete_records() {
  if database.state().are_records_complete { return }

  numbers = database.state().cases.all().keys()
  for batch in numbers.chunks(cases_per_change) {
    database.change(rules.no_caller(), (state, _) => {
      for (number, case) in state.cases.get_all(batch) {
        if case.judge() is some(judge) { dispute_record.remember(edit state, number, case, judge) }
        recusal_record.remember(edit state, case)
      }
    })
  }

  database.change(rules.no_caller(), (state, _) => state.are_records_complete = true)
}

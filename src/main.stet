// A service that deals each day's court filings to judges.
//
// What must never happen (NOTES.md has the rules), and what stops it:
// - A case is left out, gets an ineligible judge or loses its judge without a recorded recusal.
//   closing.stet and steps.stet have claims about that, and `State.rules` in state_rules.stet
//   refuses to save it.
// - A recused judge gets the same parties again. `State.rules` proves `recusals_hold`, by the
//   claims in recusal_record.stet.
// - A refiling wins a new judge. `State.rules` proves `refilings_return`, by the claims in
//   dispute_record.stet, dispute_search.stet, disputes.stet and precedents.stet. captions.stet
//   covers one that adds parties.
// - A skipped card is lost, or a recusal loses or doubles a turn. `State.rules` proves
//   `no_turn_is_lost`, and counts the turns too.
// - Someone sees an undealt card. A Deck's fields are private, package.stet lets only the closing
//   deal, and secrecy.stet proves that replies don't depend on them.
// - Someone steers a case. No input names its judge, the clock starts the closing, dealer.stet
//   drops a deck whose answer is certain, and relations.stet proves that `related_to` is no choice
//   of judge.
// - Someone reads a sealed filing. See `case_to_read` in access.stet, and the claims in
//   lookup.stet.

import cores
import settings
import system
import server/auth
import server/config
import server/http
import server/members
import server/saved_state
import ./access { Role }
import ./accounts
import ./audit
import ./case_types
import ./closing
import ./filings
import ./lists
import ./lookup
import ./rebuild
import ./recusal_routes
import ./referrals
import ./roster
import ./schedule
import ./secrecy
import ./state { database }

fn add_routes(edit router: http.Router<Text>) {
  accounts.add_routes(edit router)
  audit.add_routes(edit router)
  case_types.add_routes(edit router)
  filings.add_routes(edit router)
  lists.add_routes(edit router)
  lookup.add_routes(edit router)
  recusal_routes.add_routes(edit router)
  referrals.add_routes(edit router)
  roster.add_routes(edit router)
  closing.add_job(edit router)
  router.health("/healthz", () => true)
}

fn sign_in(request: http.SignInRequest) -> auth.SignIn<Text> {
  members.identify_caller(request, database.members())
}

pub fn main() {
  system.private_file_modes()  // The data has sealed filings, and the order of each deck.
  host = settings.host("HOST") else "127.0.0.1"
  port = settings.port("PORT") else 8080
  http_config = http.Config {
    max_body: 1_000_000,
    staff_role: Role.admin.rank,
    logged_params: ["id", "number"],
  }

  court_hours = schedule.from_settings()

  // Check the settings first, since opening the data may upgrade it, and that can't be undone.
  http_config.validate(host)
  with saved_state.Store = database.open(), settings.Given = settings.give(court_hours) {
    members.add_admin_from_env("ADMIN_NAME", "ADMIN_PASSWORD", database, role: Role.admin.rank)
    rebuild.complete_records()
    cores.each(config.core_count(port), _ => {
      http.serve(
        host,
        port,
        http_config,
        sign_in,
        recusal_routes.errors,
        add_routes,
        store: database.upkeep(),
      )
    })
  }
}

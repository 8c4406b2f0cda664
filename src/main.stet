// A service where a household keeps packing templates, and gets one list for each trip. NOTES.md
// has the rules that must always hold, and README.md says what checks each of them.

import cores
import settings
import system
import server/account
import server/auth
import server/config
import server/http
import server/members
import server/private_rows
import server/saved_state
import ./access
import ./accounts
import ./households
import ./join_code
import ./packing/checks
import ./packing/giving_back
import ./packing/using_up
import ./refusals
import ./setup_routes
import ./state { database }
import ./trip_routes

// A household's rows can only be read by one of its members. That takes this claim and those in
// access.stet, and trusts sign-in.
claim never uses private_rows.read_as except [access.member]

// A whole bag is only ever checked off after its list's version has been compared.
claim never uses checks.check_off_bag except [state.SavedTrip.check_off_bag]

// Things are only used up by marking a trip as finished, and only given back by undoing that.
claim never uses using_up.use_up except [state.SavedTrip.finish]
claim never uses giving_back.give_back except [state.SavedTrip.reopen]

// Accounts are only made by the route that asks for the join code.
claim never uses members.sign_up_by_name except [accounts.join]
claim never uses account.sign_up_with_rules except [members.sign_up_by_name]
claim never uses members.add_account

// An account is only removed by the route that asks for its password, however new the session is.
claim never uses members.remove_account except [accounts.leave]
claim before members.delete_account(password_grace: grace) { grace == 0s }

fn add_routes(edit router: http.Router<Text>) {
  accounts.add_routes(edit router)
  households.add_routes(edit router)
  setup_routes.add_routes(edit router)
  trip_routes.add_routes(edit router)
  router.health("/healthz", () => true)
}

fn sign_in(request: http.SignInRequest) -> auth.SignIn<Text> {
  members.identify_caller(request, database.members())
}

// HOSTS lists the names that the server answers to, DATA is the folder for its data, and JOIN_CODE
// is what someone has to know to sign up.
fn main() {
  system.private_file_modes()  // so that this machine's other users can't read what it saves
  host = settings.host("HOST") else "127.0.0.1"
  port = settings.port("PORT") else 8080

  http_config = http.Config { max_body: 65_536, logged_params: ["household", "trip"] }

  // Check the settings first, since opening the data may upgrade it, and that can't be undone.
  http_config.validate(host)
  code = join_code.from_settings()
  with settings.Given = settings.give(code), saved_state.Store = database.open() {
    cores.each(config.core_count(port), _ => {
      http.serve(
        host,
        port,
        http_config,
        sign_in,
        refusals.respond,
        add_routes,
        store: database.upkeep(),
      )
    })
  }
}

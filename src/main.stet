// Lanterns After Curfew: a slow hidden-role game that needs no referee. README.md has the rules of
// play, and NOTES.md lists what must always hold.

import cores
import settings
import system
import server/account
import server/auth
import server/config
import server/http
import server/members
import server/saved_state
import ./accounts
import ./alibis
import ./days
import ./games
import ./invites { Door }
import ./lobby
import ./nights
import ./notebooks
import ./secrets  // Nothing calls it, but this has its proofs checked.
import ./state { database, store_options }
import ./stories

// Nobody signs up except by the route whose claims say who may.
claim never uses account.sign_up_with_rules except [accounts.join]

fn add_routes(edit router: http.Router<Text>) {
  accounts.add_routes(edit router)
  lobby.add_routes(edit router)
  nights.add_routes(edit router)
  days.add_routes(edit router)
  stories.add_routes(edit router)
  alibis.add_routes(edit router)
  notebooks.add_routes(edit router)
  router.background(games.keep_time)
  router.health("/healthz", () => true)
}

fn sign_in(request: http.SignInRequest) -> auth.SignIn<Text> {
  members.identify_caller(request, database.members())
}

// HOSTS lists the names that the server answers to, DATA is the folder for its data, and INVITE is
// the phrase that signing up needs.
fn main() {
  system.private_file_modes()  // so that this machine's other users can't read what it saves
  host = settings.host("HOST") else "127.0.0.1"
  port = settings.port("PORT") else 8080

  http_config = http.Config {
    max_body: 65_536,
    logged_params: ["id"],  // The log shows each write's :id, so it mustn't be a secret.
  }

  // Check the settings first, since opening the data may upgrade it, and that can't be undone.
  http_config.validate(host)
  with settings.Given = settings.give(Door.from_settings()),
      saved_state.Store = database.open(store_options) {
    // Up to four cores serve requests. They share what's provided above, and each has its own
    // copy of anything that's created inside this call.
    cores.each(config.core_count(port), _ => {
      http.serve(
        host,
        port,
        http_config,
        sign_in,
        http.coded_errors,
        add_routes,
        store: database.upkeep(),
      )
    })
  }
}

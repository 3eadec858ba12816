// A service that keeps each notebook's devices in a tree of key labels. NOTES.md lists the rules
// that must always hold, and README.md says what checks each one.

import cores
import settings
import system
import server/auth
import server/config
import server/http
import server/members
import server/private_rows
import server/saved_state
import ./access
import ./accounts
import ./batches
import ./instructions
import ./notebooks
import ./queue
import ./state { database }

// A saved row can only be read for its owner, once they've signed in or in a change that's made
// for them. That takes this claim and those in src/access.stet. It trusts sign-in, and doesn't
// follow a row once that's been read.
claim never uses private_rows.read_as except [access.viewer_for, access.writer_for]

// An account is made only while sign-up is open. package.stet rules out the other ways to make one.
claim before members.sign_up_by_name(_, _) { accounts.is_sign_up_open returned true }

// No session is so new that it can delete its account without the password.
claim before members.delete_account(password_grace: grace) { grace == 0s }

fn add_routes(edit router: http.Router<Text>) {
  accounts.add_routes(edit router)
  notebooks.add_routes(edit router)
  batches.add_routes(edit router)
  queue.add_routes(edit router)
  instructions.add_routes(edit router)
  router.health("/healthz", () => true)
}

fn sign_in(request: http.SignInRequest) -> auth.SignIn<Text> {
  members.identify_caller(request, database.members())
}

fn main() { serve(saved_state.Options {}) }

// HOSTS lists the names that the server answers to, and DATA is the folder for its data.
fn serve(limits: saved_state.Options) {
  system.private_file_modes()  // so that this machine's other users can't read what it saves
  host = settings.host("HOST") else "127.0.0.1"
  port = settings.port("PORT") else 8080
  sign_up = accounts.read_sign_up_setting()

  http_config = http.Config {
    max_body: 65_536,
    logged_params: ["id"],  // The log shows each write's :id, so it mustn't be a secret.
  }

  // Check the settings first, since opening the data may upgrade it, and that can't be undone.
  http_config.validate(host)
  with saved_state.Store = database.open(limits), settings.Given = settings.give(sign_up) {
    cores.each(config.core_count(port), _ => {
      http.serve(
        host,
        port,
        http_config,
        sign_in,
        http.coded_errors,
        add_routes,
        store: database.upkeep(),
      )
    })
  }
}

// A repair guide that works out what must come off an appliance to reach a part, tracks every
// screw, and leads the way back. NOTES.md lists the rules that must always hold.

import cores
import settings
import system
import server/account
import server/auth
import server/config
import server/http
import server/members
import server/private_rows
import server/saved_state
import ./access { Role }
import ./accounts
import ./guide_routes
import ./privacy
import ./repair_routes
import ./state { database }

// Rule 7: with the claims in access.stet, this means that a saved repair is only read for its
// technician.
claim never uses private_rows.read_as except [access.viewer_for, access.writer_for]

// Rule 9: with the claim on `join`, this means that any account but the first admin's takes an
// invitation.
claim never uses account.sign_up_with_rules except [accounts.join]
claim never uses members.add_account except [members.add_admin_from_env]

// Rule 9: only one route deletes an account, and it has the library check the password of every
// session.
claim never uses members.remove_account except [accounts.leave]
claim before members.delete_account(password_grace: grace) { grace == 0s }

fn add_routes(edit router: http.Router<Text>) {
  accounts.add_routes(edit router)
  guide_routes.add_routes(edit router)
  repair_routes.add_routes(edit router)
  router.health("/healthz", () => true)
}

fn sign_in(request: http.SignInRequest) -> auth.SignIn<Text> {
  members.identify_caller(request, database.members())
}

fn main() {
  system.private_file_modes()  // so that this machine's other users can't read what it saves
  host = settings.host("HOST") else "127.0.0.1"
  port = settings.port("PORT") else 8080
  http_config = http.Config {
    max_body: 65_536,
    staff_role: Role.engineer.rank,
    logged_params: ["id"],  // The log shows each write's :id, so it mustn't be a secret.
  }

  // Check the settings first, since opening the data may upgrade it, and that can't be undone.
  http_config.validate(host)
  with saved_state.Store = database.open() {
    members.add_admin_from_env("ADMIN_NAME", "ADMIN_PASSWORD", database, Role.admin.rank)
    cores.each(config.core_count(port), _ => {
      http.serve(
        host,
        port,
        http_config,
        sign_in,
        http.coded_errors,
        add_routes,
        store: database.upkeep(),
      )
    })
  }
}

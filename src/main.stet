// A coach for learning to copy Morse code. NOTES.md lists the rules that always hold, and README.md
// says how each is checked.

import cores
import settings
import system
import server/auth
import server/config
import server/http
import server/members
import server/private_rows
import server/saved_state
import ./access
import ./accounts
import ./courses
import ./practice
import ./privacy
import ./progress
import ./state { admin_role, database, instructor_role }
import ./word_lists

// An enrolment can only be read for the callers that these functions let in.
claim never uses private_rows.read_as except [
  access.reader_for,
  access.writer_for,
  access.read_as_instructor,
  state.State.keeps_met_codes,
  state.State.rules,
]

// Its answer says which characters somebody has reached, so only an instructor's route may ask.
claim never uses state.State.keeps_met_codes except [courses.revise, state.State.rules]

fn add_routes(edit router: http.Router<Text>) {
  accounts.add_routes(edit router)
  courses.add_routes(edit router)
  word_lists.add_routes(edit router)
  practice.add_routes(edit router)
  progress.add_routes(edit router)
  router.health("/healthz", () => true)
}

fn sign_in(request: http.SignInRequest) -> auth.SignIn<Text> {
  members.identify_caller(request, database.members())
}

fn main() {
  system.private_file_modes()  // so that this machine's other users can't read what it saves
  host = settings.host("HOST") else "127.0.0.1"
  port = settings.port("PORT") else 8080
  http_config = http.Config {
    max_body: 65_536,
    staff_role: instructor_role,
    logged_params: ["course_id"],
  }

  // Check the settings first, since opening the data may upgrade it, and that can't be undone.
  http_config.validate(host)
  with saved_state.Store = database.open() {
    members.add_admin_from_env("ADMIN_NAME", "ADMIN_PASSWORD", database, role: admin_role)
    cores.each(config.core_count(port), _ => {
      http.serve(
        host,
        port,
        http_config,
        sign_in,
        http.coded_errors,
        add_routes,
        store: database.upkeep(),
      )
    })
  }
}

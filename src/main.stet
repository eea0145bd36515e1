// A service that turns traders' sealed reports of sales into daily reference prices.

import cores
import settings
import system
import server/auth
import server/config
import server/http
import server/jobs
import server/members
import server/private_rows
import server/rules
import server/saved_state
import server/saved_state_disk
import ./access
import ./accounts
import ./closing
import ./licenses
import ./markets
import ./prices
import ./reporting
import ./schedule { Schedule }
import ./state { admin_role, database }
import ./status

// There's no other way to look inside a stored report.
claim never uses private_rows.read_as except [access.read_own, access.unseal]
claim never uses private_rows.Private.read_for_index

fn add_routes(edit router: http.Router<Text>) {
  accounts.add_routes(edit router)
  markets.add_routes(edit router)
  licenses.add_routes(edit router)
  reporting.add_routes(edit router)
  prices.add_routes(edit router)
  status.add_routes(edit router)
  router.health("/healthz", () => true)
  router.background(
    () => jobs.when_due(
      database,
      state => state.calendar.days.times(it => it.due),
      (state, tx, day) => {
        schedule = settings.Given<Schedule>.get()
        closing.step(edit state, schedule, day, tx.now, id => accounts.name_of(tx.members, id))
      },
    )
  )
}

fn sign_in(request: http.SignInRequest) -> auth.SignIn<Text> {
  members.identify_caller(request, database.members())
}

// README.md lists the settings.
fn main() {
  system.private_file_modes()  // so that this machine's other users can't read what it saves
  host = settings.host("HOST") else "127.0.0.1"
  port = settings.port("PORT") else 8080
  schedule = Schedule.from_settings()

  http_config = http.Config { max_body: 65_536, staff_role: admin_role }

  // Check the settings first, since opening the data may upgrade it, and that can't be undone.
  http_config.validate(host)
  with settings.Given = settings.give(schedule),
      saved_state.Store = saved_state_disk.open(database) {
    accounts.appoint_admin()
    database.change(rules.no_caller(), (state, tx) => closing.plan(edit state, schedule, tx.now))

    // Up to four cores serve requests. They share what's provided above, and each has its own
    // copy of anything that's created inside this call.
    cores.each(config.core_count(port), _ => {
      http.serve(
        host,
        port,
        http_config,
        sign_in,
        http.coded_errors,
        add_routes,
        store: database.upkeep(),
      )
    })
  }
}

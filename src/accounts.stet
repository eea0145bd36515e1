// Signing up, logging in and out, changing a password, and appointing the admin.
import error
import settings
import server/account
import server/http { Anyone, NoLimit, Request, Response, SignedIn }
import server/members { Members }
import server/verbs { Verbs }
import ./state { admin_role, database, ordinary_role }

const accounts_per_page = 100

pub fn add_routes(edit router: http.Router<Text>) {
  router.write("POST /logout", log_out)

  // These hash a password, so they get a longer time limit.
  router.with(members.slow, group => {
    group.write("POST /join", join)
    group.write("POST /login", log_in)
    group.write("POST /password", change_password)
  })
}

// server/members limits the rate of these two itself.
fn join(_: Anyone<NoLimit>, request: Request) -> Response {
  // A member who is named by an address can't be looked up until a mail has confirmed it.
  error.check(
    not account.text_in(request, "name").has('@'),
    "a name can't have an @",
    code: "bad_name",
  )
  members.sign_up_by_name(request, database)
}

fn log_in(_: Anyone<NoLimit>, request: Request) -> Response {
  members.log_in_by_name(request, database)
}

// This ends all of the account's sessions, and the reply has a new one.
fn change_password(caller: SignedIn<Text>, request: Request) -> Response {
  old_password = account.password_in(request, "old_password")
  new_password = account.password_in(request, "new_password")
  members.new_password(
    request,
    caller,
    old_password,
    new_password,
    database,
    (_, member) => member.to_response(),
  )
}

fn log_out(caller: SignedIn<Text>, request: Request) -> Response {
  members.log_out(request, caller, database)
}

pub fn name_of(accounts: Members, id: Str) -> Text {
  accounts.get(id)?.name else panic("accounts are never removed")
}

// Call this at each start. If ADMIN_NAME is new, its account replaces every earlier admin, in the
// change that adds it. If that can't be done, this fails, so that the server doesn't start.
pub fn appoint_admin() {
  name = settings.text("ADMIN_NAME") else return
  if has_account(name) { warn_if_never_admin() } else { replace_admin(name) }
}

// server/members changes no account that already exists. But only it knows whether a name was ever
// an admin's, and asking it to add one that wasn't makes it log a warning.
fn warn_if_never_admin() { add_admin_if_new() }

fn replace_admin(name: Str) {
  // Once there are accounts, server/members only logs why it can't add an admin. So the password is
  // tried here first, and then only the name or the store can be at fault.
  _ = account.hash_env_password("ADMIN_PASSWORD", account.PasswordRules {})
  add_admin_if_new() catch e { Log.line("{e}") }
  if not has_account(name) {
    fail settings.invalid("ADMIN_NAME", "no account may have that name, or it couldn't be saved")
  }
}

// A name is taken even by an address that was never confirmed. Its account gains nothing by this.
fn has_account(name: Str) -> Bool { database.members().any_by_name(name) is not none }

fn add_admin_if_new() {
  members.add_admin_from_env_with(
    "ADMIN_NAME",
    "ADMIN_PASSWORD",
    database,
    admin_role,
    (draft, admin) => {
      for id in admin_ids(draft.tx.members) {
        if id != admin.id {
          members.set_role(edit draft.tx, id, ordinary_role, members.allowed_by_app(), database)
        }
      }
    },
  )
}

// Anyone may join, so a copy of all the accounts might not fit in memory.
fn admin_ids(accounts: Members) -> List<Text> {
  var ids = List<Text>(), after = ""
  loop {
    page = accounts.list(after, accounts_per_page)
    for member in page.items {
      if member.role >= admin_role { ids.push(member.id) }
    }

    after = page.next else return ids
  }
}

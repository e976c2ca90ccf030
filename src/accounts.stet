// Anyone may sign up, as a holder who has no plan yet. Admins set everyone else's role.
import error
import json { Json }
import server/account
import server/db { Tx }
import server/http { Anyone, NoLimit, Request, Response, SignedIn, Staff }
import server/members
import server/members_sql
import server/verbs { Verbs }
import ./access { Admin, Role }
import ./database { accounts }

pub fn add_routes(edit router: http.Router<Text>) {
  // These hash a password, so they get a longer time limit. server/members limits their rate.
  router.with(members.slow, group => {
    group.write("POST /signup", sign_up)
    group.write("POST /login", log_in)
    group.write("POST /password", change_password)
  })

  router.write("POST /logout", log_out)
  router.read("GET /accounts", find_account)

  // Only some of these requests have a password, so `confirm_change` marks just those as sensitive.
  // The others can still be repeated under an idempotency key.
  router.with(http.Options { ..members.slow, sensitive: false }, group => {
    group.change_after("PUT /accounts/:id/role", confirm_change, set_role)
  })
}

fn sign_up(_: Anyone<NoLimit>, request: Request) -> Response {
  members.sign_up_by_name(request, accounts)
}

fn log_in(_: Anyone<NoLimit>, request: Request) -> Response {
  members.log_in_by_name(request, accounts)
}

fn log_out(caller: SignedIn<Text>, request: Request) -> Response {
  members.log_out(request, caller, accounts)
}

data NewPassword is Json { password: account.Password, new_password: account.Password }

fn change_password(caller: SignedIn<Text>, request: Request, form: NewPassword) -> Response {
  members.new_password(request, caller, form.password, form.new_password, accounts, (_, member) => {
    member.to_response()
  })
}

data ByName is http.Query { name: Text }

// `by_name` would pass over a name that looks like an email address, since we never confirm one.
fn find_account(_: Staff<Text>, wanted: ByName) -> Response {
  error.found(members_sql.any_by_name(wanted.name)).to_response()
}

// ## Roles

// The password is read from the request. As an `account.Password`, it would mark the whole route.
data NewRole is Json { role: Role, password: json.RawJson? = none }

type RoleChange { id: Text, role: Role, is_confirmed: Bool }
  // A role outlasts the session that gives it, so a session alone makes nobody staff.
  claim @role is :holder or @is_confirmed

// This runs before the transaction, since hashing a password is slow.
fn confirm_change(
  admin: Admin,
  take _: http.CallKey,
  request: Request,
  id: Str,
  new: NewRole,
) -> RoleChange {
  claim if succeeds { result.id != admin.staff.id and result.role == new.role }
  claim if succeeds and new.role is not :holder { result.is_confirmed }
  claim if succeeds and result.is_confirmed { members.confirm_password returned _ }

  sent = account.password_if_sent(request)  // first, since it also marks the request as sensitive
  target = error.found(members_sql.get(id))
  if target.id == admin.staff.id {
    fail error.forbidden("nobody sets their own role", code: "outranked")
  }

  needs_password = new.role is not :holder or target.role >= Int(Role.admin)
  if needs_password {
    password = error.check_field("password", sent, "is needed")
    members.confirm_password(request, http.caller_of_staff(admin.staff), password, accounts)
  }

  RoleChange { id: target.id, role: new.role, is_confirmed: needs_password }
}

// An admin always remains, namely the caller. The change isn't to their own role, and the library
// refuses it if they've been lowered, and otherwise holds their role until the commit.
fn set_role(admin: Admin, edit tx: Tx, change: RoleChange) {
  claim if not change.is_confirmed { members.allowed_by_app never called }
  claim before members.set_role(_, id, role, _, _) { id == change.id and role == Int(change.role) }
  claim before members.set_role(_, _, role, _, _) {
    role == Int(Role.holder) or change.is_confirmed
  }

  // `as_staff` doesn't reach an admin, not even one who has been made since `confirm_change`.
  permission = if change.is_confirmed {
    members.allowed_by_app()
  } else {
    members.as_staff(admin.staff)
  }

  members.set_role(edit tx, change.id, Int(change.role), permission, accounts) catch e {
    if e.code != "outranked" { fail e }
    fail error.with_field(error.bad_request("is needed, now that they're an admin"), "password")
  }
}

// Anyone may sign up, as a holder who has no plan yet. An admin makes some of them staff.
import error
import json { Json }
import server/account
import server/db { Tx }
import server/http { Anyone, NoLimit, Request, Response, SignedIn, Staff }
import server/members
import server/members_sql
import server/verbs { Verbs }
import ./access { Admin, Role }
import ./database { accounts }

pub fn add_routes(edit router: http.Router<Text>) {
  // These hash a password, so they get a longer time limit. server/members limits their rate.
  router.with(members.slow, group => {
    group.write("POST /signup", sign_up)
    group.write("POST /login", log_in)
    group.write("POST /password", change_password)
  })

  router.write("POST /logout", log_out)
  router.read("GET /accounts", find_account)
  router.change("PUT /accounts/:id/role", set_role)
}

fn sign_up(_: Anyone<NoLimit>, request: Request) -> Response {
  members.sign_up_by_name(request, accounts)
}

fn log_in(_: Anyone<NoLimit>, request: Request) -> Response {
  members.log_in_by_name(request, accounts)
}

fn log_out(caller: SignedIn<Text>, request: Request) -> Response {
  members.log_out(request, caller, accounts)
}

data NewPassword is Json { password: account.Password, new_password: account.Password }

fn change_password(caller: SignedIn<Text>, request: Request, form: NewPassword) -> Response {
  members.new_password(request, caller, form.password, form.new_password, accounts, (_, member) => {
    member.to_response()
  })
}

data ByName is http.Query { name: Text }

fn find_account(_: Staff<Text>, wanted: ByName) -> Response {
  error.found(members_sql.by_name(wanted.name)).to_response()
}

data NewRole is Json { role: Role }

fn set_role(admin: Admin, edit tx: Tx, id: Str, new: NewRole) {
  members.set_role(edit tx, id, Int(new.role), members.as_staff(admin.staff), accounts)
}

// Who is calling, and which rows they may reach.
import json { Json }
import server/auth
import server/http { Staff }
import server/members_sql
import server/verbs
import ./database

// ## Callers

// In order of rank, since the library knows a role by its number. Each may do what those before it
// may. A handler that takes an `http.Staff` is open to support and above.
pub type Role = holder | support | operator | admin
pub Role is Json

pub check Admin { pub readonly staff: Staff<Text> }

pub Admin is verbs.Caller<Text> {
  checks = ["admin"]
  role = Int(Role.admin)
  fn admit(take by: Staff<Text>, _given: (), edit _tx: verbs.NoDatabase) -> Admin {
    Admin { staff: by }
  }
}

pub fn sign_in(request: http.SignInRequest) -> auth.SignIn<Text> {
  members_sql.identify_caller(request, database.accounts)
}

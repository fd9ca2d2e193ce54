// Accounts and roles. Anyone may make an account, but it has no access until a lead gives it a
// role.
import json { Json }
import server/http { Anyone, NoLimit, Request, Response, SignedIn }
import server/members
import server/verbs { Verbs }
import ./access { Author, Lead, Role }
import ./paging { Paging }
import ./state { database }

pub fn add_routes(edit router: http.Router<Text>) {
  router.write("POST /logout", log_out)
  router.read("GET /members", list)
  router.write("PUT /members/:id/role", set_role)

  // These hash a password, so they get a longer time limit.
  router.with(members.slow, group => {
    group.write("POST /join", join)
    group.write("POST /login", log_in)
  })
}

// server/members limits the rate of these two itself.
fn join(_: Anyone<NoLimit>, request: Request) -> Response {
  members.sign_up_by_name(request, database)
}

fn log_in(_: Anyone<NoLimit>, request: Request) -> Response {
  members.log_in_by_name(request, database)
}

fn log_out(caller: SignedIn<Text>, request: Request) -> Response {
  members.log_out(request, caller, database)
}

data MemberView { id: Text, name: Text, role: Role }
data MemberPage { members: List<MemberView>, next: Text? }
MemberPage is Json { writes_null = true }

fn list(_: Author, paging: Paging) -> MemberPage {
  page = database.members().list(paging.from, paging.limit)
  MemberPage {
    members: page.items.map(member => {
      MemberView { id: member.id, name: member.name, role: Role.of_rank(member.role) }
    }),
    next: page.next,
  }
}

data NewRole is Json { role: Role }

fn set_role(lead: Lead, request: Request, id: Str, new: NewRole) -> Response {
  database.write(request, lead, (_, tx) => {
    permission = access.permission_to_set_role(tx, lead, id)
    members.set_role(edit tx, id, new.role.rank, permission, database)
    http.empty(204)
  })
}

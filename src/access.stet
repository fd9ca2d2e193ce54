// Who may do what. Everyone in the studio sees all of its work, so access depends only on roles.
import json { Json }
import server/http
import server/members
import server/saved_state { Tx }
import server/verbs

// A higher role includes the lower ones.
pub table Role | rank: Int {
  outsider     | 0
  author       | 1
  lead         | 2
  admin        | 3
}

pub Role is Json

pub fn Role.of_rank(rank: Int) -> Role {
  Role.all.first_where(role => role.rank == rank) else panic("a member's rank is always a role's")
}

// A caller who is at least a level author.
pub type Author = verbs.HasRole<Text, 1>

// A caller who is at least a lead designer. main.stet makes that the role for staff.
pub type Lead = http.Staff<Text>

// The member who asks for a change, with the role that they have at one moment.
pub type Requester { id: Str, rank: Int }

// As they were when the request arrived. That's good for refusing it before any replay or search,
// but not for allowing it, since they may be demoted meanwhile.
pub fn on_arrival(author: Author) -> Requester {
  Requester { id: author.caller.id, rank: author.caller.role }
}

// As they are in the write that makes the change.
pub fn in_write(tx: Tx) -> Requester { Requester { id: tx.user_id, rank: tx.role } }

// Whether they may edit, delete or restore this author's levels.
pub fn Requester.may_change_level(self, author_id: Str) -> Bool {
  @rank >= Role.lead.rank or (@rank >= Role.author.rank and @id == author_id)
}

// An admin may set anyone else's role. Otherwise the library refuses to change an equal's or a
// superior's, or to give one above the caller's. It also refuses a change whose caller has just
// been demoted, so whoever demotes an admin is still one afterward.
pub fn permission_to_set_role(tx: Tx, by: Lead, member_id: Str) -> members.Permission {
  if tx.role >= Role.admin.rank and member_id != tx.user_id { return members.allowed_by_app() }
  members.as_staff(by)
}

// Whether this change is made for no member, as the one at startup is.
pub fn is_by_server(tx: Tx) -> Bool { tx.user_id == "" }

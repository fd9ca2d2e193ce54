// Who may do what. Everyone in the studio sees all of its work, so access depends only on roles.
import server/verbs

// A higher role includes the lower ones.
pub table Role | rank: Int {
  outsider     | 0
  author       | 1
  lead         | 2
  admin        | 3
}

// A caller who is at least a level author.
pub type Author = verbs.HasRole<Text, 1>

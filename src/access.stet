// Who may do what. Each role includes the ones below it, and someone who has just joined has none.
import json { Json }
import server/http
import server/verbs

pub const marketer = 1
pub const reviewer = 2
pub const admin = 3

pub table Role | level: Int {
  no_access    | 0
  marketer     | marketer
  reviewer     | reviewer
  admin        | admin
}

pub Role is Json

pub type Marketer = verbs.HasRole<Text, marketer>
pub type Reviewer = verbs.HasRole<Text, reviewer>
pub type Admin = http.Staff<Text>

// Who may do what. Each role includes the ones below it, and someone who has just joined has none.
import server/verbs

pub const marketer = 1
pub const admin = 3

pub type Marketer = verbs.HasRole<Text, marketer>

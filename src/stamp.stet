import json { Json }
import server/saved_state { Tx }

// Who did something, by the name that they log in with, and when.
pub data Stamp { by: Text, at: Moment }
pub Stamp is Json

pub fn Stamp.new(tx: Tx) -> Stamp {
  member = tx.members.get(tx.user_id) else panic("a member of staff is making this change")
  Stamp { by: member.name, at: tx.now }
}

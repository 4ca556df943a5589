// Who may do what.
import error
import server/http { Staff }

// The position of a role in this list is the number that's saved with a member, so add only at the
// end. Economists and admins are the staff.
pub type Role = rider | driver | economist | admin

pub fn require_admin(caller: Staff<Text>) {
  if caller.role != Int(Role.admin) { fail error.forbidden("Only an admin may do that.") }
}

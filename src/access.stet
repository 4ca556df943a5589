// Who may do what.

// The position of a role in this list is the number that's saved with a member, so add only at the
// end. Economists and admins are the staff.
pub type Role = rider | driver | economist | admin

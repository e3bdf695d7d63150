// Who may see what (NOTES.md, rule 6). The methods of State that return a shop's rows all take a
// Viewer.
import server/http { SignedIn, Staff }
import server/saved_state { Tx }

// The role of the lab's staff. A shop's account has role 0.
pub const lab_role = 1

// Who is asking. Only this module can make one, and only from a signed-in caller.
pub check Viewer { pub readonly id: Text, pub readonly is_lab: Bool }

pub fn viewer_for(caller: SignedIn<Text>) -> Viewer {
  claim result.id == caller.id and result.is_lab == (caller.role >= lab_role)

  Viewer { id: caller.id, is_lab: caller.role >= lab_role }
}

pub fn viewer_for_staff(caller: Staff<Text>) -> Viewer {
  claim result.id == caller.id and result.is_lab == (caller.role >= lab_role)

  Viewer { id: caller.id, is_lab: caller.role >= lab_role }
}

// Who a change is for. Use this inside a change, so that a proof of the rules knows it too.
pub fn writer_for(tx: Tx) -> Viewer {
  claim result.id == tx.user_id and result.is_lab == (tx.role >= lab_role)

  Viewer { id: tx.user_id, is_lab: tx.role >= lab_role }
}

pub fn Viewer.may_see(self, shop: Str) -> Bool { @is_lab or @id == shop }

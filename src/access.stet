// Who may see what. The methods of State that return a shop's rows all take a Viewer.
import server/http { SignedIn }

// The role of the lab's staff. A shop's account has role 0.
pub const lab_role = 1

// Who is asking. Only this module can make one, and only from a signed-in caller.
pub check Viewer { pub readonly id: Text, pub readonly is_lab: Bool }

pub fn viewer_for(caller: SignedIn<Text>) -> Viewer {
  claim result.id == caller.id and result.is_lab == (caller.role >= lab_role)

  Viewer { id: caller.id, is_lab: caller.role >= lab_role }
}

pub fn Viewer.may_see(self, shop: Str) -> Bool { @is_lab or @id == shop }

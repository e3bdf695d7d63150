// The accounts of the lab's staff, which only whoever starts the server can add or revoke.
import settings
import server/members
import server/rules
import ./access { lab_role }
import ./state { database }

// Revokes the account that LAB_REVOKE names, and adds the one that LAB_NAME does. Revoking comes
// first, so that a start that's refused adds nobody.
pub fn update_from_settings() {
  if settings.text("LAB_REVOKE") is some(name) and not name.is_empty() { revoke(name) }
  members.add_admin_from_env("LAB_NAME", "LAB_PASSWORD", database, lab_role)
}

// The account is disabled and not removed, so that its name stays taken. The library then shuts it
// out, and package.stet lets nothing enable it again (NOTES.md, rule 15).
fn revoke(name: Str) {
  if database.members().by_name(name) is some(member) and member.role >= lab_role {
    return database.change(rules.no_caller(), (_, tx) => {
      tx.allow_when_full()
      members.disable(edit tx, member.id, members.allowed_by_app(), database)
    })
  }

  fail settings.invalid("LAB_REVOKE", "{name} isn't a staff account")
}

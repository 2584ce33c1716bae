// Adds and retires curators, as the server starts.
import settings
import server/members { Member }
import server/rules
import ./state { curator_role, database }

// Adds the curator that CURATOR_NAME gives, and retires the one with this name. If that one can't
// be retired, it fails, and nobody is added either.
pub fn update(retiring: Str?) {
  leaver = if retiring is some(name) { some(find(name)) } else { none }
  members.add_admin_from_env("CURATOR_NAME", "CURATOR_PASSWORD", database, role: curator_role)
  if leaver is some(curator) and is_serving(curator) { retire(curator) }
}

fn find(name: Str) -> Member {
  if database.members().by_name(name) is some(member) and member.role >= curator_role {
    return member
  }

  fail settings.invalid("RETIRE_CURATOR", "no curator has that name")
}

fn is_serving(member: Member) -> Bool { member.role >= curator_role and not member.disabled }

// The account stays, so that nobody else can take its name.
fn retire(curator: Member) {
  everyone = database.members().list().items
  if not everyone.any(other => other.id != curator.id and is_serving(other)) {
    fail settings.invalid(
      "RETIRE_CURATOR",
      "no curator would be left. Add one with a new CURATOR_NAME and a CURATOR_PASSWORD",
    )
  }

  database.change(rules.no_caller(), (_, tx) => {
    tx.allow_when_full()
    permission = members.allowed_by_app()

    // Disabling alone would answer the old password with 403, and so confirm it.
    members.set_password(edit tx, curator.id, members.no_password(), permission, database)
    members.disable(edit tx, curator.id, permission, database)
    tx.log_after_commit("the curator {curator.id} was retired")
  })
}

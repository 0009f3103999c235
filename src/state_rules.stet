// The rules that every change has to pass, whichever route or job made it. Each subject has a
// file in rules/, with its rules first and then their terms. A rule is one of three kinds:
// - `guard_rule` tests it at each change.
// - `keeps_rule` does too, and the `proved require` after it proves that no route breaks it.
// - One that's under `if not tx.skips_proof` is proved and never run, because it's about whole
//   projects, and would take too long. The `if` only leaves out the tests that break a rule on
//   purpose.
part of state

pub State is saved_state.Stored {
  keeps_members = true
  keeps_files = true

  fn rules(before: State, after: State, edit tx: Tx) {
    // This rule stays here, since a function passes on its helpers' `proved require`s to the routes
    // only if it has one of its own.
    by_a_member = is_by_a_member(before, after, tx)
    kept_by_a_member = tx.keeps_rule("only its members change what's in a project", by_a_member)
    proved require kept_by_a_member

    check_leads(before, after, edit tx)
    check_proposals(before, after, edit tx)
    check_moves(before, after, edit tx)
    check_captures(before, after, tx)
    check_held_files(before, after, edit tx)
    check_repairs(before, after, edit tx)
    check_revisions(before, after, edit tx)
    check_history(before, after, edit tx)
    check_old_links(before, after, tx)
    check_quotas(before, after, edit tx)
  }
}

// No link is broken or captured until a lead has approved that.
part of state

fn check_captures(before: State, after: State, tx: Tx) {
  if not tx.skips_proof {
    proved require every key: RowKey { arrives_safely(before, after, key) }
    proved require every project: Text {
      after.harms_nothing(before, project)
        or any id: Text { approves(before, after, (project, id)) }
    }
  }
}

// A new file harms no link, or else it's the very one that was held and is now approved.
spec fn arrives_safely(before: State, after: State, key: RowKey) -> Bool {
  before.files.row(key) is not none
    or after.files.row(key) is none
    or after.harms_nothing(before, key.0)
    or (approves(before, after, key)
      and identical(after.files.row(key), before.held.row(key)?.file))
}

// Whether no link of the project has been broken or captured since `before`.
pub spec fn State.harms_nothing(self, before: State, project: Text) -> Bool {
  every link: Reference {
    every owner: Text {
      not (catalog.is_stored(before, project, link)
        and sites.harms(sites.of(before, project), sites.of(self, project), link, owner))
    }
  }
}

// What happens to links when one layout becomes another, by a move or by a new file.
import json { Json }
import ./layout { FileId, Layout }
import ./paths { Link, LinkPath }

// One of a drawing's links. If it has an open repair, `repair_target` is the file that it should
// reach.
pub data Reference { drawing: FileId, name: Text, path: LinkPath, repair_target: FileId? = none }

// A link is `restored` when it reaches its repair's target again, and `connected` when one that
// belonged to no file finds one.
pub table Outcome | is_harmful: Bool {
  broken          | true
  misdirected     | true
  restored        | false
  connected       | false
}

pub Outcome is Json

// `target` is the file that the link belongs to, and `reaches` is the one that it would open.
pub data Effect is Json { reference: Reference, outcome: Outcome, target: FileId, reaches: FileId? }

// The file that a link opens, if any.
fn Reference.file_in(self, layout: Layout) -> FileId? {
  layout.resolve(@drawing, Link.read(@path))?.file
}

// Lists the links that would reach something other than what they do now.
pub fn between(before: Layout, after: Layout, references: [Reference]) -> List<Effect> {
  // No link silently loses its file, or opens another in its place.
  claim every reference in references {
    if reference.repair_target is none
        and reference.file_in(before) is some(file)
        and reference.file_in(after) != file {
      any effect in result {
        effect.reference == reference and effect.outcome.is_harmful and effect.target == file
      }
    }
  }

  // Nor does one that awaits repair silently come to open anything but its target.
  claim every reference in references {
    if reference.repair_target is some(target)
        and reference.file_in(after) != target
        and reference.file_in(after) != reference.file_in(before) {
      any effect in result {
        effect.reference == reference and effect.outcome.is_harmful and effect.target == target
      }
    }
  }

  // There are no false alarms.
  claim every effect in result {
    if effect.outcome.is_harmful {
      references.has(effect.reference)
        and effect.target == (effect.reference.repair_target else effect.reference.file_in(before))
        and effect.reference.file_in(after) != effect.target
    }
  }

  references.filter_map(reference => effect_on(reference, before, after))
}

fn effect_on(reference: Reference, before: Layout, after: Layout) -> Effect? {
  link = Link.read(reference.path)
  reached = before.resolve(reference.drawing, link)?.file
  reaches = after.resolve(reference.drawing, link)?.file
  if reaches == reached { return none }

  owner = reference.repair_target else reached
  target = owner else return Effect { reference, outcome: :connected, target: try reaches, reaches }
  outcome: Outcome = if reaches is none {
    :broken
  } else if reaches == target {
    :restored
  } else {
    :misdirected
  }

  Effect { reference, outcome, target, reaches }
}

// For a drawing that has waited to join the project. Its link has been harmed meanwhile if it no
// longer reaches `target`, as it did when the drawing was sent.
pub fn since_sent(reference: Reference, target: FileId, after: Layout) -> Effect? {
  reaches = reference.file_in(after)
  if reaches == target { return none }
  Effect {
    reference,
    outcome: if reaches is none { :broken } else { :misdirected },
    target,
    reaches,
  }
}

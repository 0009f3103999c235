// What happens to links when one layout becomes another, by a move or by a new file.
import json { Json }
import ./layout { FileId, Layout }
import ./paths { Link, LinkPath }
import ./sites { Site }

// One of a drawing's links. If it has an open repair, `repair_target` is the file that it should
// reach.
pub data Reference { drawing: FileId, name: Text, path: LinkPath, repair_target: FileId? = none }

// A link is `restored` when it reaches its repair's target again, and `connected` when one that
// belonged to no file finds one.
pub table Outcome | is_harmful: Bool {
  broken          | true
  misdirected     | true
  restored        | false
  connected       | false
}

pub Outcome is Json

// `target` is the file that the link belongs to, and `reaches` is the one that it would open.
pub data Effect is Json { reference: Reference, outcome: Outcome, target: FileId, reaches: FileId? }

// The file that a link opens, if any.
fn Reference.file_in(self, layout: Layout) -> FileId? {
  layout.resolve(@drawing, Link.read(@path))?.file
}

// Whether it's reported as harmful just if it is, and then with the file that the link belongs to.
pub spec fn Effect.is_true_of(self, was: Site, now: Site) -> Bool {
  every owner: Text {
    sites.harms(was, now, @reference, owner) == (@outcome.is_harmful and @target == owner)
  }
}

// Whether a harmed link's target is its repair's, or else a file that had the name that it ends in.
pub spec fn Effect.has_target_from(self, before: Layout) -> Bool {
  not @outcome.is_harmful
    or @reference.repair_target == @target
    or (before.paths.get(@target) is some(path)
      and path.keys.size > 0
      and path.name() == paths.name_in(@reference.path))
}

// Whether the effects have each of these links that's harmed, and call no other harmed, in any
// project that the layouts have enough of.
pub spec fn are_exact(
  effects: [Effect],
  references: [Reference],
  before: Layout,
  after: Layout,
) -> Bool {
  (every effect in effects { references.has(effect.reference) }) and every was: Site {
    every now: Site {
      if every link in references {
        was.is_served_by(before, link.drawing, link.path)
          and now.is_served_by(after, link.drawing, link.path)
      } {
        (every effect in effects { effect.is_true_of(was, now) }) and every link in references {
          every owner: Text {
            if sites.harms(was, now, link, owner) {
              any effect in effects { effect.reference == link }
            }
          }
        }
      }
    }
  }
}

// Lists the links that would reach something other than what they do now.
pub fn between(before: Layout, after: Layout, references: [Reference]) -> List<Effect> {
  // No link silently loses its file, or opens another in its place.
  claim every reference in references {
    if reference.repair_target is none
        and reference.file_in(before) is some(file)
        and reference.file_in(after) != file {
      any effect in result {
        effect.reference == reference and effect.outcome.is_harmful and effect.target == file
      }
    }
  }

  // Nor does one that awaits repair silently come to open anything but its target.
  claim every reference in references {
    if reference.repair_target is some(target)
        and reference.file_in(after) != target
        and reference.file_in(after) != reference.file_in(before) {
      any effect in result {
        effect.reference == reference and effect.outcome.is_harmful and effect.target == target
      }
    }
  }

  // There are no false alarms.
  claim every effect in result {
    if effect.outcome.is_harmful {
      references.has(effect.reference)
        and effect.target == (effect.reference.repair_target else effect.reference.file_in(before))
        and effect.reference.file_in(after) != effect.target
    }
  }

  claim every effect in result { effect.has_target_from(before) }
  claim every reference in references { before.paths.has(reference.drawing) }

  // So if the layouts have enough of a project, these are just the links that are harmed in it.
  claim are_exact(result, references, before, after)

  references.filter_map(reference => effect_on(reference, before, after))
}

fn effect_on(reference: Reference, before: Layout, after: Layout) -> Effect? {
  claim if result is some(effect) {
    effect.reference == reference and effect.has_target_from(before)
  }

  claim every was: Site {
    every now: Site {
      if was.is_served_by(before, reference.drawing, reference.path)
          and now.is_served_by(after, reference.drawing, reference.path) {
        if result is some(effect) {
          effect.is_true_of(was, now)
        } else {
          every owner: Text { not sites.harms(was, now, reference, owner) }
        }
      }
    }
  }

  link = Link.read(reference.path)
  reached = before.resolve(reference.drawing, link)?.file
  reaches = after.resolve(reference.drawing, link)?.file

  // Each layout's answer is the whole project's.
  prove sites.opens_in_every_site(before, reference.drawing, reference.path, reached) by {
    // That's because it has every file that the link could open.
    sites.resolves_as_every_site_does(before, reference.drawing, reference.path, link)
  }

  // The same goes for afterward.
  prove sites.opens_in_every_site(after, reference.drawing, reference.path, reaches) by {
    sites.resolves_as_every_site_does(after, reference.drawing, reference.path, link)
  }

  if reaches == reached { return none }

  owner = reference.repair_target else reached
  target = owner else return Effect { reference, outcome: :connected, target: try reaches, reaches }
  outcome: Outcome = if reaches is none {
    :broken
  } else if reaches == target {
    :restored
  } else {
    :misdirected
  }

  Effect { reference, outcome, target, reaches }
}

// For a drawing that has waited to join the project. Its link has been harmed meanwhile if it no
// longer reaches `target`, the first file that it would have opened.
pub fn since_sent(reference: Reference, target: FileId, after: Layout) -> Effect? {
  claim if result is some(effect) { effect.reference == reference and effect.target == target }

  reaches = reference.file_in(after)
  if reaches == target { return none }
  Effect {
    reference,
    outcome: if reaches is none { :broken } else { :misdirected },
    target,
    reaches,
  }
}

// Shows a plan to the people who decide on it.
import json { Json }
import server/http { Request, SignedIn }
import server/verbs { Verbs }
import ./access
import ./effects { Effect, Outcome }
import ./files { FileName }
import ./moves { Move }
import ./paths { FolderPath }
import ./plans { Placement, Plan }
import ./state { database, State }

pub fn add_routes(edit router: http.Router<Text>) {
  router.read("POST /projects/:project/previews", try_move)
}

// Every file's path here is the one that it would have afterward.
data EffectView {
  outcome: Outcome,
  drawing: FileName,
  author: Text,
  link: Text,
  path: Text,
  target: FileName,
  reaches: FileName?,
  suggested: Text?,
}

EffectView is Json { writes_null = true }

pub data Preview is Json {
  digest: Text,
  files: List<Placement>,
  search_folders: List<FolderPath>,
  links: List<EffectView>,
}

pub fn of_plan(state: State, project: Str, plan: Plan) -> Preview {
  Preview {
    digest: plan.digest(),
    files: plan.placements(),
    search_folders: plan.search_folders(),
    links: plan.effects.map(effect => view(state, project, plan, effect)),
  }
}

fn view(state: State, project: Str, plan: Plan, effect: Effect) -> EffectView {
  drawing = effect.reference.drawing
  file = state.files.get((project, drawing))
    else plan.upload?.file
    else panic("a drawing is stored, or is the upload")
  EffectView {
    outcome: effect.outcome,
    drawing: files.name_in(plan.after, drawing),
    author: file.author.name,
    link: effect.reference.name,
    path: effect.reference.path,
    target: files.name_in(plan.after, effect.target),
    reaches: effect.reaches.map(id => files.name_in(plan.after, id)),
    suggested: if effect.outcome.is_harmful {
      plan.after.suggest(drawing, effect.target)
    } else {
      none
    },
  }
}

fn try_move(caller: SignedIn<Text>, request: Request, project: Str, move: Move) -> Preview {
  database.read(request, state => {
    member = access.member(state, caller.id, project)
    of_plan(state, member.project, plans.for_move(state, member.project, move))
  })
}

// The route that shows analysts how each worker's reports in a dispute compare with the others'.
import json { Json }
import server/http { Request }
import server/verbs { Verbs }
import ./access { Analyst }
import ./paging { PageWanted }
import ./state { State }
import ./survey { survey_of }
import ./turns

pub fn add_routes(edit router: http.Router<Text>) {
  router.with(turns.route_options, group => { group.read("GET /disputes/:id/workers", list) })
}

data Tally is Json { name: Text, alone: Int = 0, agreed: Int = 0, contested: Int = 0 }

// By name, for each worker who has a report that counts.
fn tallies_in(state: State, id: Str) -> Map<Text, Tally> {
  survey = survey_of(state, id)
  contested = Set.of(survey.contested)
  withdrawn = state.withdrawn()
  var tallies = Map<Text, Tally>()
  for row in state.reports.all().under(id) {
    (_, at, name) = row.key()
    if withdrawn.has(name) { continue }
    edit tally = tallies.get_or_insert_by(name, () => Tally { name })
    if contested.has(at) {
      tally.contested += 1
    } else if survey.turnouts[at].reports == 1 {
      tally.alone += 1
    } else {
      tally.agreed += 1
    }
  }

  tallies
}

data Tallies { workers: List<Tally>, next: Text? }
Tallies is Json { writes_null = true }

fn list(_: Analyst, request: Request, id: Str, wanted: PageWanted) -> Tallies {
  turns.read(request, [id], state => {
    tallies = tallies_in(state, id)
    page =
      state.workers.all().page<Tally>(wanted.from, wanted.limit, (name, _) => tallies.get(name))
    Tallies { workers: page.items, next: page.next }
  })
}

// The routes for the maker's guides.
import error
import json { Json }
import server/http { Created, Reply, Request, Response, SignedIn }
import server/verbs { Verbs }
import ./access { Engineer }
import ./guide { Guide }
import ./guide_check
import ./replies { Paging }
import ./state { database }

pub fn add_routes(edit router: http.Router<Text>) {
  router.read("GET /guides", list)
  router.read("GET /guides/:model/:revision", show)

  // allow(mass-assignment): The engineer writes all of a guide. Its revision is in its key.
  router.with(http.Options { max_body: 1 << 20 }, group => group.write("POST /guides", publish))
}

data Edition is Json { model: Text, revision: Int }

fn publish(caller: Engineer, request: Request, guide: Guide) -> Response {
  checked = match request.compute(() => guide_check.judge(guide)) {
    :sound(it) => it
    :flawed(flaw) => return replies.refused(400, "flawed_guide", flaw.message())
  }

  database.write(request, caller, (state, _) => {
    revision = state.latest_revision(guide.model) + 1
    state.guides.insert((guide.model, revision), checked.guide())
    Created(Edition { model: guide.model, revision }).respond()
  })
}

data Editions is Json { guides: List<Edition>, next: Text? }

fn list(_: SignedIn<Text>, request: Request, paging: Paging) -> Editions {
  database.read(request, state => {
    page = state.guides.all()
      .page(paging.from, paging.limit, ((model, revision), _) => { Edition { model, revision } })

    Editions { guides: page.items, next: page.next }
  })
}

fn show(_: SignedIn<Text>, request: Request, model: Str, revision: Int) -> Guide {
  database.read(request, state => error.found(state.guides.get((model, revision))))
}

// The routes for the maker's guides.
import json { Json }
import server/http { Created, Reply, Request, Response }
import server/verbs { Verbs }
import ./access { Engineer }
import ./guide { Guide }
import ./guide_check
import ./replies
import ./state { database }

pub fn add_routes(edit router: http.Router<Text>) {
  // allow(mass-assignment): The engineer writes all of a guide. Its revision is in its key.
  router.with(http.Options { max_body: 1 << 20 }, group => group.write("POST /guides", publish))
}

data Edition is Json { model: Text, revision: Int }

fn publish(caller: Engineer, request: Request, guide: Guide) -> Response {
  if request.compute(() => guide_check.first_flaw(guide)) is some(flaw) {
    return replies.refused(400, "flawed_guide", flaw.message())
  }

  database.write(request, caller, (state, _) => {
    revision = state.latest_revision(guide.model) + 1
    state.guides.insert((guide.model, revision), guide)
    Created(Edition { model: guide.model, revision }).respond()
  })
}

// The routes for sellers.
import json { Json }
import server/http { Created, Reply, Request, Response, SignedIn }
import server/private_rows { Private }
import server/verbs { Verbs }
import ./ad { Ad }
import ./state { database, Submission }

pub fn add_routes(edit router: http.Router<Text>) { router.write("POST /ads", submit) }

data AdView is Json { id: Text, ad: Ad }

fn submit(caller: SignedIn<Text>, request: Request, ad: Ad) -> Response {
  database.write(request, caller, (state, tx) => {
    id = tx.new_id()
    state.submissions.insert(id, Private(tx.user_id, Submission { ad }))
    Created(AdView { id, ad }).respond()
  })
}

// The routes for threads and their posts.
import json { Json }
import server/http { Created, Reply, Request, Response, SignedIn }
import server/verbs { Verbs }
import ./state { database }
import ./writings { Body }

pub fn add_routes(edit router: http.Router<Text>) { router.write("POST /threads", create) }

type Title = Text where it.size <= 300, not it.is_blank(), "can't be blank"
data NewThread is Json { title: Title, body: Body }
data Started is Json { id: Int, post: Int }

fn create(caller: SignedIn<Text>, request: Request, new: NewThread) -> Response {
  database.write(request, caller, (state, tx) => {
    id = writings.add(edit state, tx, :title, new.title)
    post = writings.add(edit state, tx, :post(id), new.body)
    Created(Started { id, post }).respond()
  })
}

// Engineers register targets.
import json { Json }
import server/http { Created, Reply, Request, Response, SignedIn }
import server/verbs { Verbs }
import ./state { database }
import ./target { Approval, Name, Origin, Target }

pub fn add_routes(edit router: http.Router<Text>) { router.write("POST /targets", register) }

data TargetView is Json { id: Text, name: Text, origin: Text, approval: Approval }

fn view(id: Str, target: Target) -> TargetView {
  TargetView { id, name: target.name, origin: target.origin, approval: target.approval }
}

data NewTarget is Json { name: Name, origin: Origin }

fn register(caller: SignedIn<Text>, request: Request, new: NewTarget) -> Response {
  database.write(request, caller, (state, tx) => {
    id = tx.new_id()
    target = Target { owner: tx.user_id, name: new.name, origin: new.origin }
    state.targets.insert(id, target)
    Created(view(id, target)).respond()
  })
}

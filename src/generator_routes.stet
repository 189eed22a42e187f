// The routes that generators call, and the list of them that engineers see.
import codec
import error
import json { Json }
import server/auth
import server/http { Request, Response, SignedIn }
import server/verbs { Verbs }
import ./access
import ./generator { Capacity, Generator, max_generators }
import ./state { database }
import ./target { Name }

pub fn add_routes(edit router: http.Router<Text>) {
  router.read("GET /tests/:id/generators", list)
  router.with(http.Options { caller_kinds: ["enrollment"] }, group => {
    group.write("POST /generators", enroll)
  })
}

type Condition = ready | silent

data GeneratorView is Json {
  number: Int,
  name: Text,
  capacity: Int,
  condition: Condition,
  expires_at: Moment?,
}

fn view(number: Int, generator: Generator, now: Moment) -> GeneratorView {
  Generator { name, capacity, expires_at, .. } = generator
  condition: Condition = if generator.is_live(now) { :ready } else { :silent }
  GeneratorView { number, name, capacity, condition, expires_at }
}

data Crew is Json { generators: List<GeneratorView> }

fn list(caller: SignedIn<Text>, request: Request, id: Str) -> Crew {
  now = Clock.now()
  database.read(request, state => {
    _ = access.visible_test(state, caller, id)
    rows = state.generators.all().under(id)
    Crew { generators: rows.map(row => view(row.key().1, row.value(), now)) }
  })
}

data Enrollment is Json { name: Name, capacity: Capacity }

fn enroll(caller: SignedIn<Text>, request: Request, new: Enrollment) -> Response {
  database.write(request, caller, (state, tx) => {
    (id, run) = access.test_to_enroll_in(state, caller)
    if run.phase(tx.now) is :finished | :stopped {
      fail error.conflict("the test is over", code: "test_over")
    }

    number = state.generators.count_under(id)
    if number >= max_generators {
      fail error.conflict("a test has at most {max_generators} generators", code: "crew_full")
    }

    key = auth.new_token()
    generator = Generator { name: new.name, capacity: new.capacity, key_hash: codec.hex(key.hash) }
    state.generators.insert((id, number), generator)
    http.json_of(201, view(number, generator, tx.now)).with_token("key", key)
  })
}

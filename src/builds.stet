// The routes that set up builds and show them.
import error
import json { Json }
import server/http { Created, Reply, Request, Response }
import server/verbs { Verbs }
import ./access { Maintainer }
import ./state { Budget, Build, BuildName, TurnLimit, database }

pub fn add_routes(edit router: http.Router<Text>) { router.write("POST /builds", create) }

data NewBuild is Json {
  name: BuildName,
  turn_within: TurnLimit = 10_000,
  max_budget: Budget = 10_000,
  rest_after: Budget = 100_000,
}

data BuildView is Json {
  name: Text,
  turn_within: Int,
  max_budget: Int,
  rest_after: Int,
  is_open: Bool,
}

fn view_of(name: Str, build: Build) -> BuildView {
  BuildView {
    name,
    turn_within: build.turn_within,
    max_budget: build.max_budget,
    rest_after: build.rest_after,
    is_open: build.is_open,
  }
}

fn create(caller: Maintainer, request: Request, new: NewBuild) -> Response {
  NewBuild { name, turn_within, max_budget, rest_after } = new
  database.write(request, caller, (state, _) => {
    if state.builds.has(name) {
      fail error.conflict("a build has that name", code: "name_taken")
    }

    build = Build { turn_within, max_budget, rest_after }
    state.builds.insert(name, build)
    Created(view_of(name, build)).respond()
  })
}

// Tries the built server with real sockets and files: a campaign by several workers at once, the
// largest requests, and a kill.
//
// It starts in an empty folder, with the program's path in PROGRAM and its address in URL.
import exec
import json { Json }
import random
import settings
import tasks
import web

const maintainer_token: Literal = "a-token-for-the-script-only"

data Run is Json { operations: List<Text>, branches: List<Int> }
data Failure is Json { operations: List<Text>, location: Text, message: Text }
data Work is Json { operations: List<Text> }

fn check(holds: Bool, what: Str) {
  if not holds { panic("expected that {what}") }
}

// Starts the server, and waits until it says that it's ready.
fn start() -> exec.Child {
  program = settings.program("PROGRAM") else panic("PROGRAM isn't set")
  options = exec.Start {
    output: :pipe,
    error: :inherit,
    settings: [exec.EnvVar { name: "MAINTAINER_TOKENS", value: "mia:{maintainer_token}" }],
    overrides: exec.any_environment(),
  }

  :started(server) = exec.start(program, options) else panic("the server didn't start")
  check(Exec.stream(server, :output)?.next() is not none, "the server starts")
  server
}

fn client(token: Str) -> web.Client {
  url = settings.url("URL") else panic("URL isn't set")
  web.Client { site: web.site(url), auth: web.bearer_from_secret(token, url) }
}

fn send(from: web.Client, path: Url, body: json.Whole) -> web.Response {
  from.post(path, :json(body))
}

// The toy file system has eight operations, and a branch for each two that come in a row.
fn toy_branches(operations: [Text]) -> List<Int> {
  numbers = operations.map(operation => operation.to_int() else panic("not an operation"))
  List.filled_by(numbers.size - 1, i => numbers[i] * 8 + numbers[i + 1])
}

// Runs checks until there are none, with `run` standing in for the file system.
fn run_checks(worker: web.Client, build: Str, run: fn([Text]) -> List<Int>) {
  loop {
    given = worker.post("/builds/{build}/checks", :empty)
    if given.status == 204 { return }
    id = given.json().at("id").text()
    branches = run(given.parse_json<Work>().operations)
    _ = send(
      worker,
      "/builds/{build}/checks/{id}",
      json.object().put("branches", branches).finish(),
    )
  }
}

fn vary_a_seed(worker: web.Client, edit rng: random.Rng) {
  claimed = send(worker, "/builds/toy/claims", `{"budget":5}`)
  seed = claimed.parse_json<Work>().operations
  var finds = List<Run>()
  for _ in 0..5 {
    var operations = copy seed
    operations[rng.below(operations.size)] = "{rng.below(8)}"
    if operations.size > 2 and rng.below(3) == 0 { _ = operations.pop() }
    finds.push(Run { operations, branches: toy_branches(operations) })
  }

  id = claimed.json().at("id").int()
  _ = send(
    worker,
    "/builds/toy/claims/{id}",
    json.object().put("effort", 5).put("finds", finds).finish(),
  )
}

fn run_campaign(maintainer: web.Client, workers: [web.Client]) {
  _ = send(maintainer, "/builds", `{"name":"toy","turn_within":100,"rest_after":50}`)
  _ = send(maintainer, "/builds/toy/candidates", `{"sequences":[["0","0","0","0","0","0"]]}`)
  for worker in workers { run_checks(worker, "toy", toy_branches) }
  _ = tasks.map_index(workers.size, i => {
    var rng = random.new(u64(i))
    for _ in 0..300 {
      vary_a_seed(workers[i], edit rng)
      run_checks(workers[i], "toy", toy_branches)
    }
  })
}

// Running the exported collection has to reach everything.
fn check_collection(maintainer: web.Client) {
  var reached = Set<Int>()
  for seed in maintainer.get("/builds/toy/seeds").json().at("items").items() {
    reached.extend(toy_branches(seed.decode<Work>().operations))
  }

  check(reached.size == 64, "the collection reaches all 64 branches, and not {reached.size}")
  build = maintainer.get("/builds/toy").json()
  check(build.at("covered_branches").int() == 64, "the build covers all 64")
  check(build.at("retired_seeds").int() > 0, "some seeds were retired")
}

fn send_the_largest(maintainer: web.Client, workers: [web.Client]) {
  _ = send(maintainer, "/builds", `{"name":"large"}`)
  longest = List.filled(256, "x".repeat(256))
  batch = [longest] + List.filled(999, List.filled(1, "x".repeat(4_000)))
  _ = send(maintainer, "/builds/large/candidates", json.object().put("sequences", batch).finish())
  most = List.filled_by(20_000, i => 4_294_967_295 - i)
  for worker in workers {
    run_checks(worker, "large", operations => if operations.size == 256 { copy most } else { [] })
  }

  // Each find's only new branch is its last, and each is shorter than the seed.
  finds = List.filled_by(10, i => Run { operations: longest[1..], branches: most[1..] + [i] })
  failures = List.filled_by(100, i => Failure {
    operations: longest[..1],
    location: "a.c:{i}",
    message: "m".repeat(10_000),
  })

  id = send(workers[0], "/builds/large/claims", `{"budget":1}`).json().at("id").int()
  report = json.object().put("effort", 1).put("finds", finds).put("failures", failures).finish()
  _ = send(workers[0], "/builds/large/claims/{id}", report)
  run_checks(workers[1], "large", _ => most[10..] + List.filled_by(10, i => i))

  build = maintainer.get("/builds/large").json()
  check(build.at("covered_branches").int() == 20_010, "every large find is admitted")
  check(build.at("failure_locations").int() == 100, "every failure is kept")
}

fn main() {
  var server = start()
  maintainer = client(maintainer_token)
  var workers = List<web.Client>()
  for _ in 0..4 {
    workers.push(
      client(send(maintainer, "/workers", `{"name":"volunteer"}`).json().at("key").text())
    )
  }

  run_campaign(maintainer, workers)
  send_the_largest(maintainer, workers)
  builds = maintainer.get("/builds").body

  _ = exec.stop(server, :kill, 0s)
  server = start()
  check(maintainer.get("/builds").body == builds, "the builds outlast a kill")
  check_collection(maintainer)
  check(exec.stop(server, :term, 10s) is :exited(0), "the server stops cleanly")
}

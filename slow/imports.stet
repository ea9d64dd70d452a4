// Imports so many sequences that it takes minutes, so the gate doesn't run this. Start a server on
// an empty folder, and then:
//
//     URL=http://127.0.0.1:8080 TOKEN=a-maintainer's-token stet run slow/imports.stet
import json { Json }
import settings
import tasks
import web

data Find is Json { operations: List<Text>, branches: List<Int> }
data Check is Json { id: Text, operations: List<Text> }

fn check(holds: Bool, what: Str) {
  if not holds { panic("expected that {what}") }
}

fn client(token: Str) -> web.Client {
  url = settings.url("URL") else panic("URL isn't set")
  web.Client { site: web.site(url), auth: web.bearer_from_secret(token, url) }
}

fn new_worker(maintainer: web.Client) -> web.Client {
  client(maintainer.post("/workers", :json(`{"name":"volunteer"}`)).json().at("key").text())
}

fn import_sequences(maintainer: web.Client, build: Str, count: Int, make: fn(Int) -> List<Text>) {
  for first in 0..count by 1_000 {
    body = json.object().put("sequences", List.filled_by(1_000, i => make(first + i))).finish()
    _ = maintainer.post("/builds/{build}/candidates", :json(body))
  }
}

// Returns the next check's outcome, or none if there's no check.
fn run_check(worker: web.Client, build: Str, run: fn([Text]) -> List<Int>) -> Text? {
  given = worker.post("/builds/{build}/checks", :empty)
  if given.status == 204 { return none }
  Check { id, operations } = given.parse_json<Check>()
  result = json.object().put("branches", run(operations)).finish()
  worker.post("/builds/{build}/checks/{id}", :json(result)).json().at("outcome").text()
}

fn run_checks(worker: web.Client, build: Str, run: fn([Text]) -> List<Int>) {
  while run_check(worker, build, run) is not none {}
}

// Ann has run all of an import, and Bo's finds are waiting behind it.
fn check_from_far_ahead(maintainer: web.Client) {
  (ann, bo) = (new_worker(maintainer), new_worker(maintainer))
  _ = maintainer.post("/builds", :json(`{"name":"ahead"}`))
  _ = maintainer.post("/builds/ahead/candidates", :json(`{"sequences":[["sync"]]}`))
  run_checks(ann, "ahead", _ => [1])
  run_checks(bo, "ahead", _ => [1])
  import_sequences(maintainer, "ahead", 150_000, n => List.filled_by(30, i => "mkdir /d{i}/{n}"))
  common = List.filled_by(49, i => i + 1)
  _ = tasks.map_index(16, _ => run_checks(ann, "ahead", _ => copy common))

  finds = List.filled_by(12, i => Find { operations: ["{i}"], branches: [1, 2] })
    + [Find { operations: ["g"], branches: [1, 99] }]
  id = bo.post("/builds/ahead/claims", :json(`{"budget":1}`)).json().at("id").int()
  report = json.object().put("effort", 1).put("finds", finds).finish()
  _ = bo.post("/builds/ahead/claims/{id}", :json(report))
  check(run_check(bo, "ahead", _ => copy common) == "admitted", "Bo's run admits one")

  began = Clock.monotonic()
  run_checks(ann, "ahead", operations => if operations == ["g"] { [1, 99] } else { [1, 2] })
  Console.print("the checks behind 150,000 of a worker's own took {Clock.monotonic() - began}")
  covered = maintainer.get("/builds/ahead").json().at("covered_branches").int()
  check(covered == 50, "Ann's run admits the last find")
}

fn own_branches(operations: [Text]) -> List<Int> {
  [0, 1, 2 + (operations[0].to_int() else panic("not a number"))]
}

// Every sequence becomes a seed, and nobody claims until they all have.
fn admit_in_a_row(maintainer: web.Client, count: Size) {
  (ann, bo, build) = (new_worker(maintainer), new_worker(maintainer), "row{count}")
  body = json.object().put("name", build).put("turn_within", 100_000).finish()
  _ = maintainer.post("/builds", :json(body))
  import_sequences(maintainer, build, count, n => ["{n}", "a", "b"])
  run_checks(ann, build, own_branches)

  var times = List<Duration>()
  for _ in 0..count by 4_000 {
    began = Clock.monotonic()
    for _ in 0..4_000 {
      check(run_check(bo, build, own_branches) == "admitted", "it's admitted")
    }

    times.push(Clock.monotonic() - began)
  }

  (first, last) = (times[0], times[times.size - 1])
  Console.print("of {count} admissions, the first 4,000 took {first}, and the last {last}")
  check(last < first * 2, "the last take about as long as the first")
  for from in 0..count by 1_000 {
    worker = new_worker(maintainer)  // Each may have 1,000 claims.
    for n in from..from + 1_000 {
      given = worker.post("/builds/{build}/claims", :json(`{"budget":1}`)).json()
      check(given.at("operations").item(0).text() == "{n}", "each seed gets a turn, in order")
    }
  }
}

fn main() {
  token = settings.secret("TOKEN") else panic("TOKEN isn't set")
  maintainer = client(token.expose())
  for count in [24_000, 100_000] { admit_in_a_row(maintainer, count) }
  check_from_far_ahead(maintainer)
}

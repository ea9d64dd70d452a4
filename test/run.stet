// Tries the built server with real sockets and files: a campaign by several workers at once, the
// largest requests, a kill, and running short of memory.
//
// It starts in an empty folder, with the program's path in PROGRAM and its address in URL.
import exec
import io
import json { Json }
import random
import settings
import tasks
import web

const maintainer_token: Literal = "a-token-for-the-script-only"

data Run is Json { operations: List<Text>, branches: List<Int> }
data Failure is Json { operations: List<Text>, location: Text, message: Text }
data Work is Json { operations: List<Text> }
data Trim is Json { id: Text, operations: List<Text>, keep: List<Int> }

fn check(holds: Bool, what: Str) {
  if not holds { panic("expected that {what}") }
}

// Starts the server, and waits until it says that it's ready.
fn start(memory: Setting = "2G") -> exec.Child {
  program = settings.program("PROGRAM") else panic("PROGRAM isn't set")
  options = exec.Start {
    output: :pipe,
    error: :inherit,
    settings: [
      exec.EnvVar { name: "MAINTAINER_TOKENS", value: "mia:{maintainer_token}" },
      exec.EnvVar { name: "STET_MEMORY", value: memory },
    ],
    overrides: exec.any_environment(),
  }

  :started(server) = exec.start(program, options) else panic("the server didn't start")
  check(Exec.stream(server, :output)?.next() is not none, "the server starts")
  server
}

fn client(token: Str) -> web.Client {
  url = settings.url("URL") else panic("URL isn't set")
  web.Client { site: web.site(url), auth: web.bearer_from_secret(token, url) }
}

fn send(from: web.Client, path: Url, body: json.Whole) -> web.Response {
  from.post(path, :json(body))
}

// Claims a seed, and sends this report on it.
fn report_on(worker: web.Client, build: Str, report: json.Whole) {
  id = send(worker, "/builds/{build}/claims", `{"budget":1}`).json().at("id").int()
  _ = send(worker, "/builds/{build}/claims/{id}", report)
}

// The toy file system has eight operations, and a branch for each two that come in a row.
fn toy_branches(operations: [Text]) -> List<Int> {
  numbers = operations.map(operation => operation.to_int() else panic("not an operation"))
  List.filled_by(numbers.size - 1, i => numbers[i] * 8 + numbers[i + 1])
}

// Runs checks until there are none, with `run` standing in for the file system. Returns the ids of
// those whose results got 404.
fn try_checks(worker: web.Client, build: Str, run: fn([Text]) -> List<Int>) -> List<Text> {
  var lost = List<Text>()
  loop {
    given = worker.post("/builds/{build}/checks", :empty)
    if given.status == 204 { return lost }
    id = given.json().at("id").text()
    body = json.object().put("branches", run(given.parse_json<Work>().operations)).finish()
    request = web.Request { method: "POST", body: :json(body) }
    sent = worker.send("/builds/{build}/checks/{id}", request)
    if sent.status() == 404 { lost.push(id) } else { _ = sent.require_success(request) }
  }
}

fn run_checks(worker: web.Client, build: Str, run: fn([Text]) -> List<Int>) {
  check(try_checks(worker, build, run).is_empty(), "every result is taken")
}

fn vary_a_seed(worker: web.Client, edit rng: random.Rng) {
  claimed = send(worker, "/builds/toy/claims", `{"budget":5}`)
  seed = claimed.parse_json<Work>().operations
  var finds = List<Run>()
  for _ in 0..5 {
    var operations = copy seed
    operations[rng.below(operations.size)] = "{rng.below(8)}"
    if operations.size > 2 and rng.below(3) == 0 { _ = operations.pop() }
    finds.push(Run { operations, branches: toy_branches(operations) })
  }

  id = claimed.json().at("id").int()
  _ = send(
    worker,
    "/builds/toy/claims/{id}",
    json.object().put("effort", 5).put("finds", finds).finish(),
  )
}

// The seed of each trim that a worker queued, and the checks for which its result got 404.
data TrimLog { seeds: Map<Text, Text> = Map(), lost: List<Text> = [] }

// Leaves out the first operation that the kept branches don't need. Returns false if no seed is
// given.
fn trim_a_seed(worker: web.Client, edit log: TrimLog) -> Bool {
  given = send(worker, "/builds/toy/trims", `{"budget":10}`)
  if given.status == 204 { return false }
  Trim { id, operations, keep } = given.parse_json<Trim>()
  var report = json.object().put("effort", operations.size)
  for i in 0..operations.size {
    var shorter = copy operations
    _ = shorter.remove(i)
    branches = toy_branches(shorter)
    if keep.all(branch => branches.has(branch)) {
      report = report.put("trimmed", Run { operations: shorter, branches })
      break
    }
  }

  receipt = send(worker, "/builds/toy/trims/{id}", report.finish()).json()
  if receipt.at("trimmed").at("id").as_text() is some(queued) {
    log.seeds[queued] = given.json().at("seed").text()
  }

  true
}

fn total_of(maintainer: web.Client, build: Str, field: Str) -> Int {
  maintainer.get("/builds/{build}").json().at(field).int()
}

fn trim_the_collection(maintainer: web.Client, workers: [web.Client]) {
  untrimmed = total_of(maintainer, "toy", "operations")
  logs = tasks.map_index(workers.size, i => {
    var log = TrimLog {}
    while trim_a_seed(workers[i], edit log) {
      log.lost += try_checks(workers[i], "toy", toy_branches)
    }

    log
  })

  // One worker's admission may retire a seed while another is checking its trim.
  for id in logs.flat_map(log => copy log.lost) {
    [seed] =
      logs.filter_map(log => copy log.seeds.get(id)) else panic("only a trim's check is lost")
    status = maintainer.get("/builds/toy/seeds/{seed}").json().at("status").text()
    check(status == "retired", "a trim's check is lost only with its seed")
    check(maintainer.send("/builds/toy/seeds/{id}", web.Request {}).status() == 404, "it's no seed")
  }

  for worker in workers { run_checks(worker, "toy", toy_branches) }
  check(total_of(maintainer, "toy", "operations") < untrimmed, "trimming shortens the collection")
}

fn run_campaign(maintainer: web.Client, workers: [web.Client]) {
  _ = send(maintainer, "/builds", `{"name":"toy","turn_within":100,"rest_after":50}`)
  _ = send(maintainer, "/builds/toy/candidates", `{"sequences":[["0","0","0","0","0","0"]]}`)
  for worker in workers { run_checks(worker, "toy", toy_branches) }
  _ = tasks.map_index(workers.size, i => {
    var rng = random.new(u64(i))
    for _ in 0..300 {
      vary_a_seed(workers[i], edit rng)
      run_checks(workers[i], "toy", toy_branches)
    }
  })
}

// Running the exported collection has to reach everything.
fn check_collection(maintainer: web.Client) {
  var reached = Set<Int>()
  for seed in maintainer.get("/builds/toy/seeds").json().at("items").items() {
    reached.extend(toy_branches(seed.decode<Work>().operations))
  }

  check(reached.size == 64, "the collection reaches all 64 branches, and not {reached.size}")
  build = maintainer.get("/builds/toy").json()
  check(build.at("covered_branches").int() == 64, "the build covers all 64")
  check(build.at("retired_seeds").int() > 0, "some seeds were retired")
}

fn send_the_largest(maintainer: web.Client, workers: [web.Client]) {
  _ = send(maintainer, "/builds", `{"name":"large"}`)
  longest = List.filled(256, "x".repeat(256))
  batch = [longest] + List.filled(999, List.filled(1, "x".repeat(4_000)))
  _ = send(maintainer, "/builds/large/candidates", json.object().put("sequences", batch).finish())
  most = List.filled_by(20_000, i => 4_294_967_295 - i)
  for worker in workers {
    run_checks(worker, "large", operations => if operations.size == 256 { copy most } else { [] })
  }

  // Each find's only new branch is its last, and each is shorter than the seed.
  finds = List.filled_by(10, i => Run { operations: longest[1..], branches: most[1..] + [i] })
  failures = List.filled_by(100, i => Failure {
    operations: longest[..1],
    location: "a.c:{i}",
    message: "m".repeat(10_000),
  })

  report = json.object().put("effort", 1).put("finds", finds).put("failures", failures).finish()
  report_on(workers[0], "large", report)
  run_checks(workers[1], "large", _ => most[10..] + List.filled_by(10, i => i))

  build = maintainer.get("/builds/large").json()
  check(build.at("covered_branches").int() == 20_010, "every large find is admitted")
  check(build.at("failure_locations").int() == 100, "every failure is kept")
}

// One bad worker disputes every find, a report replaces as many as it can, and a third run of the
// largest size admits one of the rest.
fn dispute_the_largest(maintainer: web.Client, workers: [web.Client]) {
  add_build(maintainer, workers, "disputed")
  (most, longest) = (List.filled_by(20_000, i => i), List.filled(256, "x".repeat(256)))
  finds = List.filled(10, Run { operations: longest, branches: most })
  report = json.object().put("effort", 1).put("finds", finds).finish()
  for _ in 0..11 { report_on(workers[0], "disputed", report) }
  run_checks(workers[1], "disputed", _ => most.map(branch => branch + 10_001))

  small = List.filled(98, Run { operations: ["sync"], branches: [1] })
  for _ in 0..5 {
    report_on(workers[0], "disputed", json.object().put("effort", 1).put("finds", small).finish())
  }

  build = maintainer.get("/builds/disputed").json()
  check(build.at("waiting_candidates").int() == 500, "100 large finds are replaced")
  run_checks(workers[2], "disputed", _ => copy most)
  covered = maintainer.get("/builds/disputed").json().at("covered_branches").int()
  check(covered == 20_000, "the finder's branches are covered, and not {covered}")
}

// The longest seed keeps as many branches as a run may reach, and its report is as large as any.
fn trim_the_largest(maintainer: web.Client, workers: [web.Client]) {
  _ = send(maintainer, "/builds", `{"name":"trimmed"}`)
  (most, longest) =
    (List.filled_by(20_000, i => 4_294_967_295 - i), List.filled(256, "x".repeat(256)))
  _ = send(
    maintainer,
    "/builds/trimmed/candidates",
    json.object().put("sequences", [longest]).finish(),
  )
  for worker in workers { run_checks(worker, "trimmed", _ => copy most) }

  given = send(workers[0], "/builds/trimmed/trims", `{"budget":1}`).parse_json<Trim>()
  check(given.keep == most.sorted(), "the seed keeps all of its branches")
  finds = List.filled_by(10, i => Run { operations: longest, branches: most[1..] + [i] })
  failures = List.filled_by(100, i => Failure {
    operations: longest[..1],
    location: "a.c:{i}",
    message: "m".repeat(10_000),
  })

  report = json.object()
    .put("effort", 1)
    .put("finds", finds)
    .put("failures", failures)
    .put("trimmed", Run { operations: longest[1..], branches: most })
  _ = send(workers[0], "/builds/trimmed/trims/{given.id}", report.finish())
  run_checks(workers[1], "trimmed", _ => copy most)
  check(total_of(maintainer, "trimmed", "operations") == 255, "the largest trim is admitted")
}

// Has the worker trim each seed that it's given to its first operation. Returns how many those
// were.
fn trim_every_seed(worker: web.Client, build: Str) -> Int {
  var count = 0
  loop {
    given = send(worker, "/builds/{build}/trims", `{"budget":1}`)
    if given.status == 204 { return count }
    Trim { id, operations, keep } = given.parse_json<Trim>()
    trimmed = Run { operations: operations[..1], branches: keep }
    _ = send(
      worker,
      "/builds/{build}/trims/{id}",
      json.object().put("effort", 1).put("trimmed", trimmed).finish(),
    )
    count += 1
  }
}

// A revocation undoes more reports than fit in one of its changes, and then one admission retires
// every seed, along with as many trims as a worker may have waiting.
fn drop_many_trims(maintainer: web.Client, workers: [web.Client]) {
  _ = send(maintainer, "/builds", `{"name":"many"}`)
  batch = List.filled_by(501, i => ["{i}", "sync"])
  _ = send(maintainer, "/builds/many/candidates", json.object().put("sequences", batch).finish())
  for worker in workers[..2] {
    run_checks(worker, "many", operations => [operations[0].to_int() else panic("not a number")])
  }

  _ = send(maintainer, "/builds/many/candidates", `{"sequences":[["all"]]}`)
  run_checks(workers[0], "many", _ => List.filled_by(502, i => i))
  short = start_check(workers[1], "many")
  everything = json.object().put("branches", List.filled_by(502, i => i)).finish()

  enrolled = send(maintainer, "/workers", `{"name":"trimmer"}`).json()
  check(
    trim_every_seed(client(enrolled.at("key").text()), "many") == 501,
    "each seed is given once",
  )
  check(
    trim_every_seed(workers[0], "many") == 1,
    "only the seed with no trim waiting is given again",
  )
  _ = maintainer.request("/workers/{enrolled.at("id").text()}", web.Request { method: "DELETE" })

  // With its trim discarded, the last seed is held back only if both of its reports still count.
  waiting = maintainer.get("/builds/many/candidates").json().at("items").item(1).at("id").text()
  _ = maintainer.request("/builds/many/candidates/{waiting}", web.Request { method: "DELETE" })
  check(trim_every_seed(workers[1], "many") == 501, "none of the revoked worker's trims counts")

  confirmed = send(workers[1], "/builds/many/checks/{short}", everything).json()
  check(confirmed.at("outcome").text() == "admitted", "the short sequence is admitted")
  check(total_of(maintainer, "many", "operations") == 1, "it retires every other seed")
  check(total_of(maintainer, "many", "waiting_candidates") == 0, "their trims go with them")
}

// Sets up a build with one seed, which reaches branch 0.
fn add_build(maintainer: web.Client, workers: [web.Client], name: Str) {
  _ = send(maintainer, "/builds", json.object().put("name", name).finish())
  _ = send(maintainer, "/builds/{name}/candidates", `{"sequences":[["sync"]]}`)
  for worker in workers { run_checks(worker, name, _ => [0]) }
}

// Leaves as many finds waiting as one worker may.
fn leave_finds(worker: web.Client, build: Str, operations: List<Text>) {
  finds = List.filled(50, Run { operations, branches: [1] })
  report = json.object().put("effort", 1).put("finds", finds).finish()
  for _ in 0..10 { report_on(worker, build, report) }
}

fn time_to_get_no_check(worker: web.Client, build: Str) -> Duration {
  began = Clock.monotonic()
  check(worker.post("/builds/{build}/checks", :empty).status == 204, "its finds are passed over")
  Clock.monotonic() - began
}

// Every other writer waits while a check is found for a worker. The two builds take turns, and only
// their best times count, so that a busy machine doesn't matter.
fn pass_over_own_finds(maintainer: web.Client, workers: [web.Client]) {
  for name in ["short", "long"] { add_build(maintainer, workers, name) }
  leave_finds(workers[0], "short", ["sync"])
  leave_finds(workers[0], "long", List.filled(256, "x".repeat(256)))
  var short = 1h, long = 1h
  for _ in 0..300 {
    short = min(short, time_to_get_no_check(workers[0], "short"))
    long = min(long, time_to_get_no_check(workers[0], "long"))
  }

  check(long < short * 3 + 1ms, "long finds cost no more than short ones: {long} against {short}")
}

// Returns how many seeds are then focused.
fn set_focus(maintainer: web.Client, build: Str, branches: [Int]) -> Int {
  request = web.Request {
    method: "PATCH",
    body: :json(json.object().put("focus", branches).finish()),
  }

  maintainer.request("/builds/{build}", request).json().at("focused_seeds").int()
}

fn time_to_claim(worker: web.Client, build: Str) -> Duration {
  began = Clock.monotonic()
  _ = send(worker, "/builds/{build}/claims", `{"budget":1}`)
  Clock.monotonic() - began
}

// Two builds have the same 1,000 seeds, and one has the largest focus, which only its last reaches.
// As above, only their best times count.
fn claim_with_a_focus(maintainer: web.Client, workers: [web.Client]) {
  batch = json.object().put("sequences", List.filled_by(1_000, i => ["{i}"])).finish()
  for name in ["spread", "focused"] {
    _ = send(maintainer, "/builds", json.object().put("name", name).finish())
    _ = send(maintainer, "/builds/{name}/candidates", batch)
    for worker in workers[..2] {
      run_checks(worker, name, operations => [operations[0].to_int() else panic("not a number")])
    }
  }

  focus = List.filled_by(999, i => 4_294_967_295 - i) + [999]
  check(set_focus(maintainer, "focused", focus) == 1, "one seed is focused")
  for i in 0..1_000 {
    for name in ["spread", "focused"] { _ = time_to_claim(workers[i % 4], name) }
  }

  var spread = 1h, focused = 1h
  for i in 0..300 {
    spread = min(spread, time_to_claim(workers[i % 4], "spread"))
    focused = min(focused, time_to_claim(workers[i % 4], "focused"))
  }

  check(focused < spread * 2 + 200us, "a focus doesn't slow a claim: {focused} against {spread}")
  given = send(workers[0], "/builds/focused/claims", `{"budget":1}`).parse_json<Work>()
  check(given.operations == ["999"], "the focused seed gets the claim")
  check(set_focus(maintainer, "trimmed", focus) == 1, "the seed with most branches is focused")
}

// Like `send`, but returns none if there's no room for the request.
fn send_if_room(from: web.Client, path: Url, body: json.Whole) -> web.Response? {
  request = web.Request { method: "POST", body: :json(body) }
  sent = from.send(path, request)
  if sent.status() is some(503 | 507) { none } else { sent.require_success(request) }
}

// Reports a failure of 80 KB at this line. Returns false if there's no room even for a claim.
fn report_large_failure(worker: web.Client, build: Str, line: Int) -> Bool {
  claimed = send_if_room(worker, "/builds/{build}/claims", `{"budget":1}`) else return false
  operations = List.filled(8, "x".repeat(8_192))
  failure = Failure { operations, location: "a.c:{line}", message: "m".repeat(16_384) }
  report = json.object().put("effort", 1).put("failures", [failure]).finish()
  _ = send_if_room(worker, "/builds/{build}/claims/{claimed.json().at("id").int()}", report)
  true
}

fn fill_memory(worker: web.Client, build: Str) {
  for line in 0..1_000 {
    if not report_large_failure(worker, build, line) { return }
  }

  panic("expected that the store fills up")
}

// Sends the same result for each of these checks, and returns their outcomes.
fn guess(worker: web.Client, build: Str, ids: [Text], branches: [Int]) -> List<Text> {
  body = json.object().put("branches", branches).finish()
  ids.map(id => {
    reply = send_if_room(worker, "/builds/{build}/checks/{id}", body) else return Text("no_room")
    reply.json().at("outcome").text()
  })
}

// A refusal leaves a check open, so it has to be the same for a right guess as for a wrong one.
fn guess_while_short_of_memory(maintainer: web.Client, workers: [web.Client]) {
  var server = start(memory: "160M")
  add_build(maintainer, workers, "tight")
  (right, wrong) = (List.filled_by(1_000, i => i), List.filled_by(1_000, i => i + 1_000))
  finds = [right, wrong].map(branches => Run { operations: ["fsync"], branches })
  report = json.object().put("effort", 1).put("finds", finds).finish()

  // Two finds wait for a third run, and two more for a second.
  report_on(workers[0], "tight", report)
  run_checks(workers[2], "tight", _ => [])
  report_on(workers[0], "tight", report)
  ids = List.filled_by(4, _ => start_check(workers[1], "tight"))

  fill_memory(workers[1], "tight")
  outcomes = guess(workers[1], "tight", ids, right)
  check(outcomes.all(it => it == "no_room"), "every guess is refused, and not {outcomes}")
  discarded =
    maintainer.request("/builds/tight/failures?location=a.c:0", web.Request { method: "DELETE" })
  check(discarded.status == 204, "a failure group can be discarded while memory is full")

  _ = exec.stop(server, :kill, 0s)
  server = start()
  taken = guess(workers[1], "tight", ids, right)
  expected: List<Text> = ["admitted", "nothing_new", "nothing_new", "awaiting_third_run"]
  check(taken == expected, "every check waited, and not {taken}")
  _ = exec.stop(server, :kill, 0s)
}

fn new_workers(maintainer: web.Client) -> List<web.Client> {
  List.filled_by(4, _ => {
    client(send(maintainer, "/workers", `{"name":"volunteer"}`).json().at("key").text())
  })
}

fn start_check(worker: web.Client, build: Str) -> Text {
  worker.post("/builds/{build}/checks", :empty).json().at("id").text()
}

fn takes_second_runs(maintainer: web.Client, workers: [web.Client]) -> Bool {
  _ = send(maintainer, "/builds/junk/candidates", `{"sequences":[["sync"]]}`)
  run_checks(workers[0], "junk", _ => [0])
  guess(workers[1], "junk", [start_check(workers[1], "junk")], [0]) != ["no_room"]
}

// The server's measure of its memory lags by some milliseconds, so this waits for it.
fn discard_junk(maintainer: web.Client, first: Int, end: Int) {
  for line in first..end {
    _ = maintainer.request("/builds/junk/failures?location=a.c:{line}", web.Request {
      method: "DELETE",
    })
  }

  _ = tasks.sleep(100ms)
}

// Reports large failures until a second run is refused. That comes a few too late, so it discards
// the last of them until one is taken. Returns how many are left.
fn nearly_fill_memory(maintainer: web.Client, workers: [web.Client]) -> Int {
  add_build(maintainer, workers, "junk")
  var groups = 0
  while takes_second_runs(maintainer, workers) {
    check(report_large_failure(workers[0], "junk", groups), "second runs are refused first")
    groups += 1
  }

  while not takes_second_runs(maintainer, workers) {
    groups -= 1
    discard_junk(maintainer, groups, groups + 1)
  }

  groups
}

fn becomes_true<E>(holds: fn() -> Bool fails E) -> Bool {
  for _ in 0..600 {
    if holds() { return true }
    _ = tasks.sleep(100ms)
  }

  false
}

// There's memory for a run of 20,000 branches, but not for its seed. Returns true if a run that
// reached those from `first` on was taken.
fn guess_with_a_little_memory(maintainer: web.Client, discarded: Int, first: Int) -> Bool {
  var server = start(memory: "100M")
  (workers, build) = (new_workers(maintainer), "b".repeat(40))
  _ = send(maintainer, "/builds", json.object().put("name", build).finish())
  _ = send(maintainer, "/builds/{build}/candidates", `{"sequences":[["x"]]}`)
  run_checks(workers[0], build, _ => List.filled_by(20_000, i => i))
  id = start_check(workers[1], build)
  groups = nearly_fill_memory(maintainer, workers)
  discard_junk(maintainer, 0, discarded)

  is_taken = guess(workers[1], build, [id], List.filled_by(20_000, i => first + i)) != ["no_room"]
  discard_junk(maintainer, discarded, groups)
  if is_taken {
    again = web.Request { method: "POST", body: :json(`{"branches":[0]}`) }
    check(workers[1].send("/builds/{build}/checks/{id}", again).status() == 404, "it's one try")
    if first == 0 {
      check(becomes_true(() => total_of(maintainer, build, "seeds") == 1), "room admits the seed")
    } else {
      check(start_check(workers[2], build) == id, "a wrong run leaves it waiting for a third")
    }
  }

  _ = exec.stop(server, :kill, 0s)
  io.remove_tree("data")
  is_taken
}

fn main() {
  maintainer = client(maintainer_token)
  for discarded in [3, 10, 20] {
    taken = [0, 30_000].map(first => guess_with_a_little_memory(maintainer, discarded, first))
    check(taken[0] == taken[1], "a right run and a wrong one are both taken, or both refused")
  }

  var server = start()
  workers = new_workers(maintainer)
  run_campaign(maintainer, workers)
  trim_the_collection(maintainer, workers)
  send_the_largest(maintainer, workers)
  trim_the_largest(maintainer, workers)
  drop_many_trims(maintainer, workers)
  dispute_the_largest(maintainer, workers)
  pass_over_own_finds(maintainer, workers)
  claim_with_a_focus(maintainer, workers)
  builds = maintainer.get("/builds").body

  _ = exec.stop(server, :kill, 0s)
  server = start()
  check(maintainer.get("/builds").body == builds, "the builds outlast a kill")
  check_collection(maintainer)
  check(exec.stop(server, :term, 10s) is :exited(0), "the server stops cleanly")

  guess_while_short_of_memory(maintainer, workers)
}

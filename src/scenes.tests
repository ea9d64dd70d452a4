// Helpers for the tests that run the real server on a simulated network, disk and clock.
import json { Json }
import server/scenarios { Reply, TestClient, as_user, main_host, power_loss, set_disk_fault, start }
import ./main

const maintainer_token = "a-token-for-the-tests-only"

pub fn with_server(scene: fn()) { with_files([], scene) }

// The server starts on a disk that has these files.
pub fn with_files(files: [(Str, [u8])], scene: fn()) {
  scenarios.run(
    main.main,
    settings: ["MAINTAINER_TOKENS=mia:{maintainer_token}"],
    files: files,
    scene,
  )
}

pub fn maintainer() -> TestClient {
  as_user("mia").with_header("authorization", "Bearer {maintainer_token}")
}

// Returns a new worker.
pub fn new_worker(name: Str) -> TestClient {
  reply = maintainer().post("/workers", json.object().put("name", name).finish())
  as_user(name).with_login(reply, token_at: "key")
}

// Returns the id of the first worker that was enrolled with this name.
pub fn worker_id(name: Str) -> Text {
  listed = json.parse(maintainer().get("/workers").body)
  for worker in listed.at("items").items() {
    if worker.at("name").text() == name { return worker.at("id").text() }
  }

  panic("no worker is called {name}")
}

// Has the disk and then the power fail, just after this worker's key has been revoked.
pub fn cut_off_revocation(sender: TestClient, name: Str) {
  path = "/workers/{worker_id(name)}"
  set_disk_fault(:error_after(1))
  expect sender.delete(path).status() >= 500
  power_loss()
  set_disk_fault(:ok)
  start([])
}

// Unlike `set_disk_fault(:full)`, this lets the server use the space that it frees.
pub fn leave_free(bytes: Int) { main_host().edit_disk(disk => disk.free_bytes = bytes) }

pub fn fill_disk(worker: TestClient) {
  leave_free(0)
  while new_claim(worker, "v1").status() != 507 {}
}

pub fn make_room() { leave_free(1 << 30) }

pub fn add_build(name: Str, turn_within: Int = 1_000, rest_after: Int = 1_000) {
  body =
    json.object().put("name", name).put("turn_within", turn_within).put("rest_after", rest_after)
  expect maintainer().post("/builds", body.finish()).status() == 201
}

// Returns the candidate's id.
pub fn add_starter(build: Str, operations: List<Text>) -> Text {
  batch: List<List<Text>> = [operations]
  body = json.object().put("sequences", batch).finish()
  maintainer().post("/builds/{build}/candidates", body).text_at("ids.0")
}

pub fn start_check(worker: TestClient, build: Str) -> Reply {
  worker.post("/builds/{build}/checks", "")
}

pub fn finish_check(worker: TestClient, build: Str, id: Str, branches: List<Int>) -> Reply {
  worker.post("/builds/{build}/checks/{id}", json.object().put("branches", branches).finish())
}

// Has the worker run the next check, and returns its outcome.
pub fn run_check(worker: TestClient, build: Str, branches: List<Int>) -> Text {
  id = start_check(worker, build).text_at("id")
  finish_check(worker, build, id, branches).text_at("outcome")
}

// Has two new workers confirm a sequence of this length, and returns the seed's id.
pub fn add_seed(build: Str, length: Size, branches: List<Int>) -> Text {
  id = add_starter(build, List.filled(length, "sync"))
  expect run_check(new_worker("first"), build, branches) == "awaiting_second_run"
  expect run_check(new_worker("second"), build, branches) == "admitted"
  id
}

// Each letter is one operation.
pub fn spelled(letters: Str) -> List<Text> { letters.words().map(letter => Text(letter)) }

// The same as add_seed, for these operations in build "v1".
pub fn admit(letters: Str, branches: List<Int>) -> Text {
  id = add_starter("v1", spelled(letters))
  expect run_check(new_worker("first"), "v1", branches) == "awaiting_second_run"
  expect run_check(new_worker("second"), "v1", branches) == "admitted"
  id
}

pub fn status_of(seed: Str) -> Text {
  maintainer().get("/builds/v1/seeds/{seed}").text_at("status")
}

pub fn shown(field: Str) -> Int { maintainer().get("/builds/v1").int_at(field) }

pub fn set_focus(build: Str, branches: List<Int>) -> Reply {
  maintainer().patch("/builds/{build}", json.object().put("focus", branches).finish())
}

pub fn covered_branches(build: Str) -> Int {
  maintainer().get("/builds/{build}").int_at("covered_branches")
}

pub fn new_claim(worker: TestClient, build: Str, budget: Int = 100) -> Reply {
  worker.post("/builds/{build}/claims", json.object().put("budget", budget).finish())
}

pub fn ask_for_trim(worker: TestClient, build: Str, budget: Int = 50) -> Reply {
  worker.post("/builds/{build}/trims", json.object().put("budget", budget).finish())
}

data Find is Json { operations: List<Text>, branches: List<Int> }

pub fn report_trim(
  worker: TestClient,
  build: Str,
  id: Str,
  operations: List<Text>,
  branches: List<Int>,
) -> Reply {
  body = json.object().put("effort", 4).put("trimmed", Find { operations, branches })
  worker.post("/builds/{build}/trims/{id}", body.finish())
}

// Each find is a sequence's length, and the branches that it reached.
pub fn report_finds(
  worker: TestClient,
  build: Str,
  id: Int,
  finds: List<(Size, List<Int>)>,
  effort: Int = 100,
) -> Reply {
  sent =
    finds.map(((length, branches)) => Find { operations: List.filled(length, "sync"), branches })
  worker.post(
    "/builds/{build}/claims/{id}",
    json.object().put("effort", effort).put("finds", sent).finish(),
  )
}

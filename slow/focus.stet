// Changes the focus of a build that has as many seeds as any can. Admitting them takes minutes, so
// the gate doesn't run this. Start a server on an empty folder, and then:
//
//     URL=http://127.0.0.1:8080 TOKEN=a-maintainer's-token stet run slow/focus.stet
import json
import settings
import tasks
import web

const seed_count = 100_000
const batch_size = 200
const build: Text = "b".repeat(64)  // the longest name, since it's in every key

fn client(token: Str) -> web.Client {
  url = settings.url("URL") else panic("URL isn't set")
  web.Client { site: web.site(url), auth: web.bearer_from_secret(token, url) }
}

fn new_worker(maintainer: web.Client) -> web.Client {
  client(maintainer.post("/workers", :json(`{"name":"volunteer"}`)).json().at("key").text())
}

// Every seed reaches the even branches up to 96, either 100 or 101, and one of its own.
fn run_checks(worker: web.Client) {
  loop {
    given = worker.post("/builds/{build}/checks", :empty)
    if given.status == 204 { return }
    check = given.json()
    n = check.at("operations").item(0).text().to_int() else panic("not a number")
    branches = List.filled_by(49, i => i * 2) + [100 + n % 2, 1_000 + n]
    result = json.object().put("branches", branches).finish()
    _ = worker.post("/builds/{build}/checks/{check.at("id").text()}", :json(result))
  }
}

// Admits the seeds from this number on, and gives each its first claim.
fn add_batch(maintainer: web.Client, first: Int) {
  batch = List.filled_by(batch_size, i => ["{first + i}", "sync"])
  body = json.object().put("sequences", batch).finish()
  _ = maintainer.post("/builds/{build}/candidates", :json(body))
  for _ in 0..2 {
    worker = new_worker(maintainer)
    _ = tasks.map_index(8, _ => run_checks(worker))
  }

  worker = new_worker(maintainer)
  _ = tasks.map_index(batch_size, _ => worker.post("/builds/{build}/claims", :json(`{"budget":1}`)))
}

// Fills the focus up to 1,000 with branches that no seed reaches.
fn expect_focused(maintainer: web.Client, branches: List<Int>, expected: Int) {
  focus = branches + List.filled_by(1_000 - branches.size, i => 4_294_967_295 - i)
  body = json.object().put("focus", focus).finish()
  began = Clock.monotonic()
  reply = maintainer.request("/builds/{build}", web.Request { method: "PATCH", body: :json(body) })
  focused = reply.json().at("focused_seeds").int()
  Console.print("{focused} seeds focused in {Clock.monotonic() - began}")
  if focused != expected { panic("expected {expected}") }
}

fn main() {
  token = settings.secret("TOKEN") else panic("TOKEN isn't set")
  maintainer = client(token.expose())
  body = json.object().put("name", build).put("turn_within", seed_count).finish()
  _ = maintainer.post("/builds", :json(body))
  for first in 0..seed_count by batch_size { add_batch(maintainer, first) }

  expect_focused(maintainer, [1_007], 1)
  expect_focused(maintainer, [100], seed_count / 2)
  expect_focused(maintainer, [101], seed_count / 2)
  expect_focused(maintainer, [], 0)
  expect_focused(maintainer, [0], seed_count)
  expect_focused(maintainer, [], 0)
}

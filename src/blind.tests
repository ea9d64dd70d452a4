// Plays each scene twice, with earlier runs that reached different branches. A worker that didn't
// make those runs has to be sent the same bytes both times.
import json
import server/scenarios { Reply, TestClient, anonymous, set_disk_fault, wait }
import server/two_worlds
import ./scenes {
  add_build, add_seed, add_starter, ask_for_trim, cut_off_revocation, fill_disk, finish_check,
  maintainer, make_room, new_claim, new_worker, report_finds, report_trim, run_check, start_check,
  with_server,
}

with scenarios

// A result that's taken ends the check, and its outcome says whether its run agreed.
const meant_to_tell: List<Text> = ["POST /builds/:build/checks/:id"]

// Ann makes the first run of a maintainer's sequence, reports a find and a trim, and makes the
// second run of three others. No route shows their branches even to a maintainer, so a failure's
// message is what lets one tell the two worlds apart.
fn make_runs(
  ann: TestClient,
  checks: [Text],
  claimed: Int,
  trim: Str,
  branches: List<Int>,
) -> Reply {
  expect finish_check(ann, "v1", checks[3], branches).text_at("outcome") == "awaiting_second_run"
  find = json.object().put("operations", ["fsync"]).put("branches", branches).finish()
  failure = `{"operations":["sync"],"location":"a.c:1","message":"` + "{branches}" + `"}`
  body = `{"effort":1,"finds":[` + "{find}" + `],"failures":[` + failure + "]}"
  receipt = ann.post("/builds/v1/claims/{claimed}", body)
  expect receipt.text_at("finds.0.outcome") == "queued"
  expect report_trim(ann, "v1", trim, ["sync"], branches + [11]).text_at("trimmed.outcome")
    == "queued"
  for id in checks[..3] {
    expect finish_check(ann, "v1", id, branches).text_at("outcome") == "awaiting_third_run"
  }

  receipt
}

// Leaves six candidates waiting, three for a second run and three for a third. Ann's runs of them
// reached branch 2 in one world and not in the other, and also differ in how many branches they
// reached, how many are new, and which are covered.
fn keep_runs_from(edit worlds: two_worlds.Worlds, bo: TestClient, turn_within: Int = 1_000) {
  add_build("v1", turn_within)
  (ann, cy, _) = (new_worker("ann"), new_worker("cy"), add_seed("v1", 1, [1]))
  for branch in 10..=12 {
    _ = add_starter("v1", ["sync", "sync"])
    for worker in [ann, cy] { _ = run_check(worker, "v1", [branch]) }
  }

  _ = (add_starter("v1", ["sync"]), run_check(cy, "v1", [50]))
  _ = report_finds(cy, "v1", new_claim(cy, "v1").int_at("id"), [(1, [50])])
  _ = report_trim(cy, "v1", ask_for_trim(cy, "v1").text_at("id"), ["sync"], [10])
  _ = add_starter("v1", ["mount"])
  checks = start_checks(ann, 4)
  trim = ask_for_trim(ann, "v1").text_at("id")
  claimed = new_claim(ann, "v1").int_at("id")
  _ = worlds.secretly_either(
    owner: maintainer(),
    outsiders: [bo, anonymous()],
    () => make_runs(ann, checks, claimed, trim, [2]),
    () => make_runs(ann, checks, claimed, trim, [1, 3, 4, 70_000]),
  )

  // What's said of a trim depends only on what its seed keeps.
  receipt = report_trim(bo, "v1", ask_for_trim(bo, "v1").text_at("id"), ["sync"], [2])
  expect receipt.text_at("trimmed.outcome") == "loses_branches"
}

fn start_checks(worker: TestClient, count: Size = 6) -> List<Text> {
  List.filled_by(count, _ => start_check(worker, "v1").text_at("id"))
}

test "nothing that a worker can ask for tells it a waiting candidate's branches" {
  set_time_limit(5m)
  two_worlds.run(with_server, worlds => {
    bo = new_worker("bo")
    keep_runs_from(edit worlds, bo)

    // A guess that's sent as a find, or as a result for a check that Bo wasn't given, learns
    // nothing.
    _ = report_finds(bo, "v1", new_claim(bo, "v1").int_at("id"), [(1, [2]), (1, [3])])
    waiting = maintainer().get("/builds/v1/candidates").text_at("items.0.id")
    expect finish_check(bo, "v1", waiting, [2]).status() == 404
    worlds.also_get(["/builds?limit=1", "/builds/v1/branches?limit=1"])
  }, except: meant_to_tell)
}

test "nor does being given its check, once or again, or reporting that it failed" {
  set_time_limit(5m)
  two_worlds.run(with_server, worlds => {
    bo = new_worker("bo")
    keep_runs_from(edit worlds, bo)
    _ = start_checks(bo)
    wait(11m)
    failure = `{"branches":[2],"failure":{"location":"b.c:1"}}`
    for id in start_checks(bo) {
      expect bo.post("/builds/v1/checks/{id}", failure).text_at("outcome") == "failed"
    }
  }, except: meant_to_tell)
}

// Bo's run shares a branch with Ann's in both worlds, but too few.
test "a result that doesn't agree tells a worker no more than that, and gets no second try" {
  set_time_limit(5m)
  two_worlds.run(with_server, worlds => {
    bo = new_worker("bo")
    keep_runs_from(edit worlds, bo)
    ids = start_checks(bo)
    expect ids.map(id => finish_check(bo, "v1", id, [2, 3, 9]).text_at("outcome"))
      == List<Text>.filled(3, "awaiting_third_run") + List<Text>.filled(3, "nothing_new")
    for id in ids { expect finish_check(bo, "v1", id, [2]).status() == 404 }
  }, except: meant_to_tell)
}

// It has what the seed keeps, which Bo may know, and shares half of Ann's run in neither world.
test "nor does a guess at a trim that's made from the branches that its seed keeps" {
  set_time_limit(5m)
  two_worlds.run(with_server, worlds => {
    bo = new_worker("bo")
    keep_runs_from(edit worlds, bo)
    id = start_checks(bo)[2]
    expect finish_check(bo, "v1", id, [11, 12, 13]).text_at("outcome") == "awaiting_third_run"
    expect finish_check(bo, "v1", id, [2, 11]).status() == 404
  }, except: meant_to_tell)
}

// A refused result leaves the check open, so a refusal that depended on the branches would let a
// worker try one guess after another.
test "nor does a result that's refused because the build is full or closed" {
  set_time_limit(5m)
  two_worlds.run(with_server, worlds => {
    bo = new_worker("bo")
    keep_runs_from(edit worlds, bo, turn_within: 5)
    ids = start_checks(bo)
    _ = add_seed("v1", 1, [9])
    for id in ids {
      expect finish_check(bo, "v1", id, [2, 11]).text_at("error") == "build_full"
    }

    _ = maintainer().patch("/builds/v1", `{"turn_within":6,"is_open":false}`)
    for id in ids {
      expect finish_check(bo, "v1", id, [2, 11]).text_at("error") == "build_closed"
    }
  }, except: meant_to_tell)
}

test "nor does a result that's refused because its finder has been revoked" {
  set_time_limit(5m)
  two_worlds.run(with_server, worlds => {
    bo = new_worker("bo")
    keep_runs_from(edit worlds, bo)
    ids = start_checks(bo)
    cut_off_revocation(maintainer(), "ann")
    for id in ids[1..3] { expect finish_check(bo, "v1", id, [2, 11]).status() == 404 }
  }, except: meant_to_tell)
}

// A scene has no limit on its memory, so test/run.stet tries that.
test "nor does a result that's refused because the disk is full" {
  set_time_limit(5m)
  two_worlds.run(with_server, worlds => {
    bo = new_worker("bo")
    keep_runs_from(edit worlds, bo)
    ids = start_checks(bo)
    set_disk_fault(:full)
    for id in ids { expect finish_check(bo, "v1", id, [2, 11]).status() == 507 }
    set_disk_fault(:ok)
  }, except: meant_to_tell)
}

// The store still has its reserve here, which is room for some changes and not for others.
test "nor does a result that's refused because the disk has no free block" {
  set_time_limit(5m)
  two_worlds.run(with_server, worlds => {
    bo = new_worker("bo")
    keep_runs_from(edit worlds, bo)
    ids = start_checks(bo)
    fill_disk(bo)
    for id in ids { expect finish_check(bo, "v1", id, [2, 11]).status() == 507 }
    make_room()
  }, except: meant_to_tell)
}

// Checks' results on a disk that has little or no room. A scene has no limit on its memory, so
// test/run.stet tries that.
import tasks
import server/scenarios {
  Reply, TestClient, becomes_true, kill, move_clock, power_loss, start, stored_rows, wait,
}
import ./scenes {
  add_build, add_seed, add_starter, fill_disk, finish_check, leave_free, maintainer, make_room,
  new_claim, new_worker, report_finds, run_check, shown, start_check, with_server, worker_id,
}

with scenarios

fn branches_from(first: Int, count: Size) -> List<Int> { List.filled_by(count, i => first + i) }

// Plays a scene with Ann, Bo and the id of a sequence whose check Bo holds. Ann's run of it reached
// these branches. If it's disputed, Cy has run it too, and reached another.
fn with_check(reached: List<Int>, is_disputed: Bool, scene: fn(TestClient, TestClient, Text)) {
  with_server(() => {
    add_build("v1")
    (ann, bo, _) = (new_worker("ann"), new_worker("bo"), add_seed("v1", 1, [99_999]))
    id = add_starter("v1", ["x"])
    _ = run_check(ann, "v1", reached)
    if is_disputed { _ = run_check(new_worker("cy"), "v1", [77_777]) }
    expect start_check(bo, "v1").text_at("id") == id
    scene(ann, bo, id)
  })
}

test "on a full disk, a run that agrees and a wrong one are refused alike" {
  (count, is_disputed) = each((20, false), (400, false), (2_000, true))
  with_check(branches_from(0, count), is_disputed, (ann, bo, id) => {
    fill_disk(ann)
    for _ in 0..2 {
      for first in [0, 30_000] {
        refusal = finish_check(bo, "v1", id, branches_from(first, count))
        expect refusal.status() == 507 and refusal.text_at("error") == "full"
      }

      kill()
      start([])
      expect shown("waiting_candidates") == 1
    }

    make_room()
    expect finish_check(bo, "v1", id, branches_from(0, count)).text_at("outcome") == "admitted"
  })
}

// Bo's run agrees with Ann's, and there's room to save it but not to admit its seed.
fn leave_unjudged(bo: TestClient, id: Str) {
  leave_free(30_000)
  expect finish_check(bo, "v1", id, branches_from(0, 2_000)).text_at("outcome") == "awaiting_room"
}

fn with_unjudged_run(scene: fn(TestClient, Text)) {
  with_check(branches_from(0, 2_000), each(false, true), (_, bo, id) => {
    leave_unjudged(bo.with_header("idempotency-key", "k"), id)
    scene(bo, id)
  })
}

fn make_room_and_wait() {
  make_room()
  wait(2s)
}

test "a run that's taken with no room for its seed is admitted later, even after a power failure" {
  with_unjudged_run((bo, id) => {
    power_loss()
    leave_free(0)  // The power failure may have freed the store's reserve.
    start([])
    wait(2s)
    expect shown("seeds") == 1 and shown("waiting_candidates") == 1

    // A store that started on a full disk takes a while to notice that there's room.
    make_room()
    expect becomes_true(20s, () => shown("covered_branches") == 2_001)
    expect shown("waiting_candidates") == 0
    expect maintainer().get("/builds/v1/seeds/{id}").text_at("second_worker") == worker_id("bo")
    expect maintainer().get("/workers").int_at("items.1.agreed") == 1
  })
}

test "no other result counts meanwhile, and a repeat is told what has come of the first" {
  with_unjudged_run((bo, id) => {
    (keyed, same) = (bo.with_header("idempotency-key", "k"), branches_from(0, 2_000))
    expect finish_check(bo, "v1", id, same).status() == 404
    expect bo.post("/builds/v1/checks/{id}", `{"branches":[],"failure":{"location":"a.c:1"}}`)
        .status()
      == 404
    expect finish_check(keyed, "v1", id, same).text_at("outcome") == "awaiting_room"
    make_room_and_wait()
    expect finish_check(keyed, "v1", id, same).text_at("outcome") == "admitted"
  })
}

test "its check doesn't pass to another worker, and closing its build doesn't keep the seed out" {
  with_check(branches_from(0, 2_000), false, (_, bo, id) => {
    cy = new_worker("cy")
    leave_unjudged(bo, id)
    move_clock(11m)
    expect start_check(cy, "v1").status() == 204
    expect maintainer().patch("/builds/v1", `{"is_open":false}`).status() == 200
    make_room_and_wait()
    expect shown("seeds") == 2
  })
}

test "it admits nothing if a worker that agreed is revoked first, or its sequence is discarded" {
  (ended, runs_left) = each(("ann", "bo"), ("bo", "ann"), ("sequence", ""))
  with_check(branches_from(0, 2_000), false, (_, bo, id) => {
    leave_unjudged(bo, id)
    path = if runs_left == "" {
      "/builds/v1/candidates/{id}"
    } else {
      "/workers/{worker_id(ended)}"
    }

    expect maintainer().delete(path).status() == 204
    make_room_and_wait()
    expect shown("seeds") == 1 and stored_rows("unjudged").is_empty()
    if runs_left == "" { return }

    move_clock(11m)
    expect run_check(new_worker("cy"), "v1", branches_from(0, 2_000)) == "admitted"
    expect maintainer().get("/builds/v1/seeds/{id}").text_at("first_worker") == worker_id(runs_left)
  })
}

fn add_finds(worker: TestClient, count: Size, branches: List<Int>) -> Reply {
  finds = List<(Size, List<Int>)>.filled(count, (2, branches))
  report_finds(worker, "v1", new_claim(worker, "v1").int_at("id"), finds)
}

test "a find whose third run is waiting makes way for another, and is still admitted" {
  with_server(() => {
    add_build("v1")
    (ann, bo, cy) = (new_worker("ann"), new_worker("bo"), new_worker("cy"))
    _ = add_seed("v1", 1, [99_999])
    _ = add_finds(ann, 1, branches_from(0, 2_000))
    _ = run_check(cy, "v1", [])
    id = start_check(bo, "v1").text_at("id")
    for count in [100, 100, 100, 100, 99] { _ = add_finds(ann, count, [5_000]) }
    leave_unjudged(bo, id)

    make_room()
    receipt = add_finds(ann, 2, [5_000])
    expect [0, 1].map(i => receipt.text_at("finds.{i}.outcome")) == ["queued", "too_many_waiting"]
    expect shown("seeds") == 1
    wait(2s)
    expect shown("seeds") == 2 and shown("waiting_candidates") == 500
  })
}

test "of two runs that arrive at once for a build's last place, one is refused and can come again" {
  with_server(() => {
    add_build("v1", turn_within: 1)
    (ann, others) = (new_worker("ann"), [new_worker("bo"), new_worker("cy")])
    for branch in 0..2 {
      _ = (add_starter("v1", ["x"]), run_check(ann, "v1", [branch]))
    }

    ids = others.map(worker => start_check(worker, "v1").text_at("id"))
    replies =
      simulate(only: [], () => tasks.map_index(2, i => finish_check(others[i], "v1", ids[i], [i])))
    late = replies.find_where(reply => reply.status() == 409) else panic("one has to be refused")
    expect replies[1 - late].text_at("outcome") == "admitted"

    _ = maintainer().patch("/builds/v1", `{"turn_within":2}`)
    expect finish_check(others[late], "v1", ids[late], [late]).text_at("outcome") == "admitted"
  })
}

test "of two guesses that a worker sends at once, only one counts" {
  with_check([1], false, (_, bo, id) => {
    replies = simulate(only: [], () => tasks.map_index(2, i => finish_check(bo, "v1", id, [i])))
    expect replies.map(reply => reply.status()).sorted() == [200, 404]
    expect shown("seeds") == if replies[1].status() == 200 { 2 } else { 1 }
  })
}

test "a repeat of a run that didn't agree gets its first reply, whatever a third run has done" {
  third = each(1, 3)
  with_check([1], false, (_, bo, id) => {
    keyed = bo.with_header("idempotency-key", "k")
    expect finish_check(keyed, "v1", id, [2]).text_at("outcome") == "awaiting_third_run"
    _ = run_check(new_worker("cy"), "v1", [third])
    expect finish_check(keyed, "v1", id, [2]).text_at("outcome") == "awaiting_third_run"
  })
}

// These take as many bytes in the journal as each other, so only agreeing tells them apart.
fn guess_of(is_right: Bool, count: Size) -> List<Int> {
  branches_from(if is_right { 0x0101_0000 } else { 0x0202_0000 }, count)
}

type BranchCount = Int where 1 <= it <= 600
type FreeBlocks = Int where 0 <= it <= 16
type FewClaims = Int where 0 <= it <= 30  // These use up some of the room that's left.

data Shortage {
  branches: BranchCount,
  free_blocks: FreeBlocks,
  claims: FewClaims,
  is_disputed: Bool,
  is_first_guess_right: Bool,
  restarts: Bool,
}

// Bo sends a right guess and a wrong one, in either order, and the first again once there's room.
test "however little room there is, only a worker's first guess at a check counts" (
  shortage: Shortage,
) {
  set_time_limit(120s)
  Shortage { branches, is_disputed, is_first_guess_right, .. } = shortage
  with_check(guess_of(true, branches), is_disputed, (ann, bo, id) => {
    leave_free(shortage.free_blocks * 4_096)
    for _ in 0..shortage.claims { _ = new_claim(ann, "v1") }
    statuses = [is_first_guess_right, not is_first_guess_right].map(is_right => {
      finish_check(bo, "v1", id, guess_of(is_right, branches)).status()
    })

    expect statuses == [200, 404] or statuses == [507, 507]
    if shortage.restarts {
      kill()
      start([])
    }

    make_room()

    // A store that started on a full disk takes a while to notice that there's room.
    if shortage.restarts {
      expect becomes_true(20s, () => new_claim(ann, "v1").status() == 201)
    }

    again = finish_check(bo, "v1", id, guess_of(is_first_guess_right, branches))
    expect again.status() == if statuses[0] == 200 { 404 } else { 200 }
    expected = if is_first_guess_right { (2, 0) } else if is_disputed { (1, 0) } else { (1, 1) }
    expect becomes_true(5s, () => (shown("seeds"), shown("waiting_candidates")) == expected)
  })
}

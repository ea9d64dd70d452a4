// Checks' results on a disk that has little or no room. A scene has no limit on its memory, so
// test/run.stet tries that.
import server/scenarios { TestClient, becomes_true, kill, main_host, start }
import ./scenes {
  add_build, add_seed, add_starter, finish_check, new_claim, new_worker, run_check, shown,
  start_check, with_server,
}

with scenarios

fn branches_from(first: Int, count: Size) -> List<Int> { List.filled_by(count, i => first + i) }

// Plays a scene with Ann, Bo and the id of a sequence whose check Bo holds. Ann's run of it reached
// these branches. If it's disputed, Cy has run it too, and reached another.
fn with_check(reached: List<Int>, is_disputed: Bool, scene: fn(TestClient, TestClient, Text)) {
  with_server(() => {
    add_build("v1")
    (ann, bo, _) = (new_worker("ann"), new_worker("bo"), add_seed("v1", 1, [99_999]))
    id = add_starter("v1", ["x"])
    _ = run_check(ann, "v1", reached)
    if is_disputed { _ = run_check(new_worker("cy"), "v1", [77_777]) }
    expect start_check(bo, "v1").text_at("id") == id
    scene(ann, bo, id)
  })
}

// Unlike `set_disk_fault(:full)`, this lets the server use the space that it frees.
fn leave_free(bytes: Int) { main_host().edit_disk(disk => disk.free_bytes = bytes) }

fn fill_disk(worker: TestClient) {
  leave_free(0)
  while new_claim(worker, "v1").status() != 507 {}
}

fn make_room() { leave_free(1 << 30) }

test "on a full disk, a run that agrees and a wrong one are refused alike" {
  (count, is_disputed) = each((20, false), (400, false), (2_000, true))
  with_check(branches_from(0, count), is_disputed, (ann, bo, id) => {
    fill_disk(ann)
    for _ in 0..2 {
      for first in [0, 30_000] {
        refusal = finish_check(bo, "v1", id, branches_from(first, count))
        expect refusal.status() == 507 and refusal.text_at("error") == "full"
      }

      kill()
      start([])
      expect shown("waiting_candidates") == 1
    }

    make_room()
    expect finish_check(bo, "v1", id, branches_from(0, count)).text_at("outcome") == "admitted"
  })
}

// These take as many bytes in the journal as each other, so only agreeing tells them apart.
fn guess_of(is_right: Bool, count: Size) -> List<Int> {
  branches_from(if is_right { 0x0101_0000 } else { 0x0202_0000 }, count)
}

type BranchCount = Int where 1 <= it <= 600
type FreeBlocks = Int where 0 <= it <= 16
type FewClaims = Int where 0 <= it <= 30  // These use up some of the room that's left.

data Shortage {
  branches: BranchCount,
  free_blocks: FreeBlocks,
  claims: FewClaims,
  is_disputed: Bool,
  is_first_guess_right: Bool,
  restarts: Bool,
}

// Bo sends a right guess and a wrong one, in either order, and the first again once there's room.
test "however little room there is, only a worker's first guess at a check counts" (
  shortage: Shortage,
) {
  set_time_limit(120s)
  Shortage { branches, is_disputed, is_first_guess_right, .. } = shortage
  with_check(guess_of(true, branches), is_disputed, (ann, bo, id) => {
    leave_free(shortage.free_blocks * 4_096)
    for _ in 0..shortage.claims { _ = new_claim(ann, "v1") }
    statuses = [is_first_guess_right, not is_first_guess_right].map(is_right => {
      finish_check(bo, "v1", id, guess_of(is_right, branches)).status()
    })

    expect statuses == [200, 404] or statuses == [507, 507]
    if shortage.restarts {
      kill()
      start([])
    }

    make_room()
    again = finish_check(bo, "v1", id, guess_of(is_first_guess_right, branches))
    expect again.status() == if statuses[0] == 200 { 404 } else { 200 }
    expected = if is_first_guess_right { (2, 0) } else if is_disputed { (1, 0) } else { (1, 1) }
    expect becomes_true(5s, () => (shown("seeds"), shown("waiting_candidates")) == expected)
  })
}

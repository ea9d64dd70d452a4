import server/scenarios { kill, start }
import ./scenes {
  add_seed, ask_for_trim, maintainer, new_claim, new_worker, set_focus, shown, with_files,
}

with scenarios

// The last release without trims wrote this. Build "v1" queued `a b c d`, `p q r s`, `k l m n o`
// and `x` in that order. It admitted `k l m n o`, then `x`, which retired it, `p q r s` and
// `a b c d`.
const old_journal: [u8] = embed "before_trims.journal"

fn with_old_data(scene: fn()) { with_files([("data/state.1", old_journal)], scene) }

test "a build's operations include those of seeds that were stored before they were counted" {
  with_old_data(() => {
    expect maintainer().get("/builds/v1").int_at("operations") == 9
    _ = add_seed("v1", 2, [6, 7])
    kill()
    start([])
    expect maintainer().get("/builds/v1").int_at("operations") == 7
  })
}

test "those seeds are handed out for trimming in the order of their admission, before newer ones" {
  with_old_data(() => {
    (ann, _) = (new_worker("ann"), add_seed("v1", 4, [7]))
    expect List.filled_by(3, _ => ask_for_trim(ann, "v1").text_at("operations.0"))
      == ["p", "a", "sync"]
    expect ask_for_trim(ann, "v1").status() == 204
  })
}

test "and they're listed in that order" {
  with_old_data(() => {
    _ = add_seed("v1", 4, [7])
    listed = maintainer().get("/builds/v1/seeds")
    expect List.filled_by(4, i => listed.text_at("items.{i}.operations.0"))
      == ["x", "p", "a", "sync"]
  })
}

test "a build that was stored before there were focuses has none, and can be given one" {
  with_old_data(() => {
    expect maintainer().get("/builds/v1").json_at("focus") == "[]" and shown("focused_seeds") == 0
    (ann, seed) = (new_worker("ann"), maintainer().get("/builds/v1/seeds").text_at("items.2.id"))
    for _ in 0..4 { _ = new_claim(ann, "v1") }
    branch = maintainer().get("/builds/v1/seeds/{seed}").int_at("branches.3")  // No other has it.
    expect set_focus("v1", [branch]).int_at("focused_seeds") == 1
    for _ in 0..4 { expect new_claim(ann, "v1").text_at("seed") == seed }
  })
}

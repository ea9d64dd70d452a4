import tasks
import server/scenarios { wait }
import ./scenes {
  add_build, add_starter, finish_check, maintainer, new_worker, start_check, with_server,
}

with scenarios

test "a worker is never given a candidate that it has already run" {
  with_server(() => {
    add_build("v1")
    (ann, bo) = (new_worker("ann"), new_worker("bo"))
    id = add_starter("v1", ["sync"])
    expect start_check(maintainer(), "v1").status() == 403
    expect start_check(ann, "v1").json_at("operations") == `["sync"]`
    expect finish_check(ann, "v1", id, [1]).text_at("outcome") == "awaiting_second_run"

    expect start_check(ann, "v1").status() == 204
    expect finish_check(ann, "v1", id, [1]).status() == 404
    second = start_check(bo, "v1")
    expect second.text_at("id") == id and not second.contains("branches")
  })
}

test "a check passes to another worker after ten minutes" {
  with_server(() => {
    add_build("v1")
    (ann, bo) = (new_worker("ann"), new_worker("bo"))
    id = add_starter("v1", ["sync"])
    expect start_check(ann, "v1").status() == 201
    wait(9m)
    expect start_check(bo, "v1").status() == 204
    expect finish_check(bo, "v1", id, [1]).status() == 404

    wait(61s)
    expect start_check(bo, "v1").text_at("id") == id
    expect finish_check(ann, "v1", id, [1]).status() == 404

    // A late result still counts, as long as nobody else has been given the check.
    wait(1h)
    expect finish_check(bo, "v1", id, [1]).status() == 200
  })
}

test "workers that ask at once are given different checks" {
  with_server(() => {
    add_build("v1")
    workers = ["ann", "bo", "cy"].map(name => new_worker(name))
    ids = ["sync", "fsync"].map(operation => add_starter("v1", [operation]))
    replies = simulate(only: [], () => tasks.map_index(3, i => start_check(workers[i], "v1")))
    given = replies.filter(reply => reply.status() == 201).map(reply => reply.text_at("id"))
    expect given.sorted() == ids.sorted()
  })
}

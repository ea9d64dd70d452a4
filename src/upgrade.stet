// Brings the data of a release that had no trims up to date, before any request is served.
import error
import server/rules
import ./state { Key, Rotation, database, has_same_schedule }

const seeds_per_change = 1_000

// Fills in each standing's length and rank. If it's cut off, the next start does the rest.
pub fn complete_standings() {
  for build in database.state().builds.all().keys() {
    complete_build(build) catch error.Error { status: 507, .. } {
      // The server has to start all the same, since maintainers make room through it.
      Log.line("upgrade: out of room, so some seeds can't be trimmed or counted until a restart")
      return
    }
  }
}

// Before trims, every seed added a milestone, so those give the seeds' order. They're read a batch
// at a time, since memory may be nearly full.
fn complete_build(build: Str) {
  var rank = 0, covered = 0
  loop {
    saved = database.state()
    points =
      saved.milestones.all().under(build).after((build, covered)).limit(seeds_per_change).to_list()
    if points.is_empty() { return }

    var batch = List<Missing>()
    for (key, milestone) in points {
      if saved.rotation.get((build, milestone.seed))?.length == 0 {
        length = saved.seed(build, milestone.seed).operations.size
        batch.push(Missing { key: (build, milestone.seed), length, rank })
      }

      rank += 1
      covered = key.1
    }

    if batch.is_empty() { continue }
    database.change(rules.no_caller(), (state, tx) => {
      tx.allow_when_full()
      complete(edit state.rotation, batch)
    })
  }
}

data Missing { key: Key, length: Size, rank: Int }

fn complete(edit rotation: Rotation, batch: [Missing]) {
  claim has_same_schedule(old rotation, rotation)

  for missing in batch {
    _ = rotation.update(missing.key, standing => {
      standing.length = missing.length
      standing.rank = missing.rank
    })
  }
}

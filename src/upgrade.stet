// Brings the data of a release that had no trims up to date, before any request is served.
import server/rules
import ./state { Key, Rotation, State, database, has_same_schedule }

const seeds_per_change = 1_000

// Fills in each standing's length and rank. If it's cut off, the next start does the rest.
pub fn complete_standings() {
  for batch in incomplete_standings(database.state()).chunks(seeds_per_change) {
    database.change(rules.no_caller(), (state, tx) => {
      tx.allow_when_full()
      complete(edit state.rotation, batch)
    })
  }
}

data Missing { key: Key, length: Size, rank: Int }

fn complete(edit rotation: Rotation, batch: [Missing]) {
  claim has_same_schedule(old rotation, rotation)

  for missing in batch {
    _ = rotation.update(missing.key, standing => {
      standing.length = missing.length
      standing.rank = missing.rank
    })
  }
}

// Before trims, every seed added a milestone, so those give the seeds' order.
fn incomplete_standings(state: State) -> List<Missing> {
  var found = List<Missing>()
  for build in state.builds.all().keys() {
    for rank, milestone in state.milestones.all().under(build).values() {
      if state.rotation.get((build, milestone.seed))?.length == 0 {
        length = state.seed(build, milestone.seed).operations.size
        found.push(Missing { key: (build, milestone.seed), length, rank })
      }
    }
  }

  found
}

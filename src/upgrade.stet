// Brings the data of a release that had no trims up to date, before any request is served.
import server/rules
import ./state { Key, State, database }

const seeds_per_change = 1_000

// Fills in each standing's length and rank. If it's cut off, the next start does the rest.
pub fn complete_standings() {
  for batch in incomplete_standings(database.state()).chunks(seeds_per_change) {
    database.change(rules.no_caller(), (state, tx) => {
      tx.allow_when_full()
      for (key, rank) in batch {
        length = state.seed(key.0, key.1).operations.size
        _ = state.rotation.update(key, standing => {
          standing.length = length
          standing.rank = rank
        })
      }
    })
  }
}

// Returns each with its rank. Before trims, every seed added a milestone, so those give the order.
fn incomplete_standings(state: State) -> List<(Key, Int)> {
  var found = List<(Key, Int)>()
  for build in state.builds.all().keys() {
    for rank, milestone in state.milestones.all().under(build).values() {
      if state.rotation.get((build, milestone.seed))?.length == 0 {
        found.push(((build, milestone.seed), rank))
      }
    }
  }

  found
}

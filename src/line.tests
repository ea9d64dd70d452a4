// Compares the schedule with a plain model that says exactly which seed gets each claim. It's
// written from NOTES.md, and takes only retirements from the real tables.
import random
import ./corpus
import ./schedule
import ./sequences { BranchId }
import ./state { State }
import ./tables { admit_seed, collection, new_state }

data Queued {
  id: Text,
  branches: List<BranchId>,
  due: Int,       // the number of the claim that it's promised
  wait: Int = 0,  // how far it is from the front, which is below 0 once it has been passed
  is_resting: Bool = false,
  is_new: Bool = true,
}

data Line {
  turn_within: Int,
  focus: List<BranchId> = [],
  claims: Int = 0,
  seeds: List<Queued> = [],            // those that aren't retired, oldest first
  reached: List<List<BranchId>> = [],  // by each seed that was ever admitted
}

fn Line.admit(edit self, id: Str, branches: List<BranchId>) {
  var due = @claims + 1
  while @seeds.any(seed => seed.due == due) { due += 1 }
  @seeds.push(Queued { id, branches, due })
  @reached.push(branches)
}

fn Line.rarest_count(self, branches: [BranchId]) -> Int {
  branches.map(branch => @reached.count(other => other.has(branch))).min() else panic("no branch")
}

fn Line.focused(self) -> List<Queued> {
  @seeds.filter(seed => seed.branches.any(branch => @focus.has(branch)))
}

fn Line.take_turn(edit self) -> Text? {
  is_steered = @focused().any(seed => not seed.is_resting)
  moving = if is_steered { @focused() } else { copy @seeds }
  first = try moving.min_by(seed => (seed.is_resting, seed.wait))
  for edit seed in @seeds {
    if moving.any(other => other.id == seed.id) { seed.wait -= max(first.wait, 0) }
  }

  @claims += 1
  given = copy @seeds.first_where(seed => seed.due == @claims)
    else @seeds.filter(seed => is_steered and seed.is_new).min_by(seed => seed.due)
    else first
  (wait, due) = (@rarest_count(given.branches), @claims + @turn_within)
  for edit seed in @seeds {
    if seed.id == given.id { seed = Queued { ..given, wait, due, is_new: false } }
  }

  given.id
}

// Each is likelier to be low, so that some branches are common and others rare.
fn some_branches(edit rng: random.Rng, count: Size) -> List<BranchId> {
  sequences.distinct(List.filled_by(count, _ => u32(min(rng.below(16), rng.below(16)))))
}

// Admits a seed, rests or wakes one, or makes some claims.
fn take_step(edit state: State, edit line: Line, edit rng: random.Rng) {
  match rng.below(4) {
    0 => {
      (id, branches) = (line.reached.size.zero_pad(2), some_branches(edit rng, 3))
      if schedule.is_full(state, "v1") or not corpus.has_new_branch(state, "v1", branches) {
        return
      }

      admit_seed(edit state, id, 1 + rng.below(3), branches)
      line.admit(id, branches)
      line.seeds.retain(seed => collection(state).has(seed.id))
    }
    1 => if not line.seeds.is_empty() {
      edit seed = line.seeds[rng.below(line.seeds.size)]
      seed.is_resting = rng.below(3) > 0
      if seed.is_resting {
        schedule.record_effort(edit state, "v1", seed.id, 1_000)
      } else {
        schedule.record_yield(edit state, "v1", seed.id)
      }
    }
    else => for _ in 0..rng.below(6) {
      expect schedule.take_turn(edit state, "v1") == line.take_turn()
    }
  }
}

test "with no focus, each claim goes to the seed that the plain model names" (seed: u64) {
  turn_within = each(6, 20, 1_000)
  var state = new_state(turn_within), line = Line { turn_within }, rng = random.new(seed)
  for _ in 0..100 { take_step(edit state, edit line, edit rng) }
}

fn change_focus(edit state: State, edit line: Line, take focus: List<BranchId>) {
  schedule.set_focus(edit state, "v1", focus)
  line.focus = focus
}

test "as the focus changes, each claim goes to the seed that the plain model names" (seed: u64) {
  turn_within = each(6, 20, 1_000)
  var state = new_state(turn_within), line = Line { turn_within }, rng = random.new(seed)
  for _ in 0..100 {
    if rng.below(6) == 0 {
      count = rng.below(4)
      change_focus(edit state, edit line, some_branches(edit rng, count))
    }

    take_step(edit state, edit line, edit rng)
    expect schedule.focused_seeds(state, "v1") == line.focused().size
  }
}

// The model is never told of the passing ones.
test "a focus that's changed back before the next claim leaves no trace" (seed: u64) {
  var state = new_state(), line = Line { turn_within: 1_000 }, rng = random.new(seed)
  for i in 0..100 {
    if i % 30 == 0 {
      change_focus(edit state, edit line, some_branches(edit rng, i % 60 / 10))
    }

    schedule.set_focus(edit state, "v1", some_branches(edit rng, 3))
    schedule.set_focus(edit state, "v1", line.focus)
    take_step(edit state, edit line, edit rng)
  }
}

// The stored data. Each change is synced to disk before its response is sent.
part rules, runs

import error
import json { Json }
import server/saved_state { Tx }
import server/store
import ./access
import ./sequences { BranchId, Sequence, are_ascending }

const name_characters =
  ascii_set_where(c => c is 'a'..='z' | 'A'..='Z' | '0'..='9' | '.' | '_' | '-')

// Such as a commit's hash or a release's number. It's a part of the build's paths.
pub type BuildName = Text
  where 1 <= it.size <= 64 and it.skip(0, name_characters) == it.size and not it.starts_with("."),
    "must be 1 to 64 letters, digits, dots, dashes or underscores, and not start with a dot"

// A number of claims.
pub type TurnLimit = Int where 1 <= it <= 100_000

// A number of sequences to run.
pub type Budget = Int where 1 <= it <= 1_000_000_000

// One compiled version of the file system. Its branch numbers mean nothing in any other.
pub data Build {
  turn_within: TurnLimit,  // Each seed gets a turn within this many claims.
  max_budget: Budget,      // the most effort that one claim is given
  rest_after: Budget,      // A seed rests after this much effort has yielded nothing.
  is_open: Bool = true,
  claims: Int = 0,      // how many have been made, which is also the latest one's number
  effort: Int = 0,      // the total that has been reported
  front: Int = 0,       // the place that the front of the line has reached
  focus_lead: Int = 0,  // how much further it has reached for focused seeds
}

// The branches that a build's claims are steered to, in ascending order. They're kept apart from
// the Build, which every claim writes again.
pub data Focus { branches: List<BranchId> }

pub type WorkerName = Text where 1 <= it.size <= 200

// A volunteer's machine. It has no key once that's been revoked.
pub data Worker { name: WorkerName, key_hash: Text? }

// How a worker's runs of admitted candidates have gone, over all builds.
pub data Tally {
  agreed: Int = 0,    // It was one of the two that admitted the seed.
  outvoted: Int = 0,  // The other two did.
}

pub data WorkerIndexes { key_hash: store.Index<Text> }

WorkerIndexes is store.Indexes<Text, Worker> {
  fn add_keys(edit self, _id: Text, worker: Worker) {
    if worker.key_hash is some(hash) { @key_hash.add_unique(hash) }
  }
}

// A sequence that may become a seed, once two workers' runs of it agree. A third run is never
// stored here, since it either admits the candidate or drops it.
pub data Candidate {
  operations: Sequence,
  parent: Text? = none,  // the seed that it's a variation of, unless it's a maintainer's
  is_trim: Bool = false,  // It's a find that is meant to take its parent's place.
  first_run: Run? = none,  // A find's is its finder's. A maintainer's sequence starts without one.
  second_run: Run? = none,  // one that didn't agree with the first
  checked_at: Moment? = none,  // when a check's result last sent it back to the queue
  checker: Text? = none,  // the worker that it was last given to
  ready_at: Moment,  // when it may next be given to a worker
}

// Returns none unless it's a trim.
pub fn Candidate.trimmed_seed(self) -> Text? {
  if @is_trim { @parent } else { none }
}

pub fn Candidate.was_run_by(self, worker: Str) -> Bool {
  (@first_run is some(first) and first.worker == worker)
    or (@second_run is some(second) and second.worker == worker)
}

// A build's name, and an id within that build.
pub type Key = (Text, Text)

pub data CandidateIndexes {
  ready_at: store.Index<(Text, Moment)>,        // by build
  run_by: store.Index<(Text, Text, Moment)>,    // the same, for each worker that has run it
  finder: store.Index<(Text, Text)>,            // the worker that reported it, and the build
  disputed: store.Index<(Text, Text, Moment)>,  // the same, for finds that have had a second run
  trimmed_seed: store.Index<Key>,
}

pub CandidateIndexes is store.Indexes<Key, Candidate> {
  fn add_keys(edit self, key: Key, candidate: Candidate) {
    @ready_at.add((key.0, candidate.ready_at))
    if candidate.first_run is some(run) { @run_by.add((key.0, run.worker, candidate.ready_at)) }
    if candidate.second_run is some(run) { @run_by.add((key.0, run.worker, candidate.ready_at)) }
    if candidate.trimmed_seed() is some(seed) { @trimmed_seed.add((key.0, seed)) }
    if candidate.parent is not none and candidate.first_run is some(run) {
      @finder.add((run.worker, key.0))
      if candidate.checked_at is some(at) { @disputed.add((run.worker, key.0, at)) }
    }
  }
}

// An admitted sequence. It has its candidate's id, and never changes.
pub data Seed {
  operations: Sequence,
  branches: List<BranchId>,  // those that both workers reached, in ascending order
  parent: Text? = none,
  first_worker: Text,
  second_worker: Text,
  admitted_at: Moment,
}

// A covered branch. Its keeper is the shortest seed that reaches it, or the oldest of several.
pub data Branch {
  keeper: Text,
  keeper_length: Int,
  seed_count: Int,  // how many seeds reach it, retired or not, apart from trims of those that did
}

pub data BranchIndexes { keeper: store.Index<Key> }

pub BranchIndexes is store.Indexes<(Text, BranchId), Branch> {
  fn add_keys(edit self, key: (Text, BranchId), branch: Branch) {
    @keeper.add((key.0, branch.keeper))
  }
}

// A seed's place among those that are handed out. A retired seed has none.
pub data Standing {
  waiting_since: Int,  // the number of its last claim, or of the last one before it was admitted
  due: Int,            // the number of the claim that's reserved for it
  place: Int,          // its place in the line, where the lowest goes first
  turns: Int = 0,
  fruitless_effort: Int = 0,  // spent on it since one of its variations was last admitted
  is_resting: Bool = false,
  is_focused: Bool = false,     // Its place then includes its build's focus_lead.
  trimmed_by: List<Text> = [],  // the unrevoked workers that have reported a trim of it

  // These two are 0 in an older release's rows, until upgrade.stet has filled them in.
  length: Size = 0,  // its number of operations
  rank: Int = 0,     // how many seeds its build admitted before it
}

const max_trimmers = 2  // for each seed

pub data StandingIndexes {
  due: store.Index<(Text, Int)>,
  line: store.Index<(Text, Int, Int, Int)>,  // by build, is_focused, is_resting and place
  unclaimed: store.Index<(Text, Int)>,  // by build and due, for seeds that have had no turn
  rank: store.Index<(Text, Int)>,  // by build
  operations: store.Index<Text>,  // by build, with each seed's length as its amount
  trimmable: store.Index<(Text, Int, Int)>,  // by build, longest first, and then oldest first
  tried_by: store.Index<(Text, Text, Int, Int)>,  // the same, for each worker in trimmed_by
  trimmer: store.Index<Text>,
}

pub StandingIndexes is store.Indexes<Key, Standing> {
  fn add_keys(edit self, key: Key, standing: Standing) {
    claim every slot: (Text, Int) {
      @due.has(slot) == ((old @due).has(slot) or slot == (key.0, standing.due))
    }

    @due.add_unique((key.0, standing.due))
    @line.add((key.0, Int(standing.is_focused), Int(standing.is_resting), standing.place))
    if standing.turns == 0 { @unclaimed.add((key.0, standing.due)) }
    @rank.add((key.0, standing.rank))
    @operations.add_amount(key.0, standing.length)
    for worker in standing.trimmed_by { @trimmer.add(worker) }

    // In time most seeds have had all their trims, and asking for one mustn't have to pass them.
    if standing.length >= 2 and standing.trimmed_by.size < max_trimmers {
      @trimmable.add((key.0, -standing.length, standing.rank))
      for worker in standing.trimmed_by {
        @tried_by.add((key.0, worker, -standing.length, standing.rank))
      }
    }
  }
}

// A build's totals just after a seed with a new branch was admitted. Its key is the build and its
// number of covered branches.
pub data Milestone { at: Moment, seed: Text, seeds: Int, claims: Int, effort: Int }

// A claim that hasn't been reported. Its key is its build and its number.
pub data OpenClaim { worker: Text, seed: Text, budget: Int, expires_at: Moment }

pub data ClaimIndexes { worker: store.Index<Text>, expiry: store.Index<(Text, Moment)> }

ClaimIndexes is store.Indexes<(Text, Int), OpenClaim> {
  fn add_keys(edit self, _key: (Text, Int), open: OpenClaim) {
    @worker.add(open.worker)
    @expiry.add((open.worker, open.expires_at))
  }
}

// A trim that hasn't been reported. Its key is its seed's, so a seed is out to one worker at most.
// An expired one stays until the seed's next trim takes its place.
pub data OpenTrim { id: Text, worker: Text, budget: Int, expires_at: Moment }

pub data TrimIndexes {
  id: store.Index<Key>,
  expiry: store.Index<(Text, Text, Moment)>,  // by worker and build
}

TrimIndexes is store.Indexes<Key, OpenTrim> {
  fn add_keys(edit self, key: Key, open: OpenTrim) {
    @id.add_unique((key.0, open.id))
    @expiry.add((open.worker, key.0, open.expires_at))
  }
}

// Such as "fs/inode.c:120". Two locations are the same only if they're spelled the same.
pub type Location = Text where 1 <= it.size <= 500
pub type Message = Text where it.size <= 16_384

pub data Sighting is Json { operations: Sequence, message: Message, worker: Text, at: Moment }

// The failures at one location. Nobody confirms them, so the first is kept beside the shortest.
pub data FailureGroup { count: Int, first: Sighting, shortest: Sighting, last_seen: Moment }

pub data FailureIndexes { first_worker: store.Index<(Text, Text)> }  // by build

FailureIndexes is store.Indexes<Key, FailureGroup> {
  fn add_keys(edit self, key: Key, group: FailureGroup) {
    @first_worker.add((key.0, group.first.worker))
  }
}

pub type Tallies = store.Table<Text, Tally>
pub type Candidates = store.Table<Key, Candidate, store.InMemory, CandidateIndexes>
pub type BranchTable = store.Table<(Text, BranchId), Branch, store.InMemory, BranchIndexes>
pub type Rotation = store.Table<Key, Standing, store.InMemory, StandingIndexes>

pub type State {
  pub builds: store.Table<Text, Build> = store.Table(),  // by name
  pub focuses: store.Table<Text, Focus> = store.Table(),  // by build, once it has been given one
  pub workers: store.Table<Text, Worker, store.InMemory, WorkerIndexes> = store.Table(),  // by id
  pub tallies: Tallies = store.Table(),  // by worker, once it has any counts
  pub candidates: Candidates = store.Table(),

  // By candidate, a second or third run that has yet to be compared with those before it.
  pub readonly unjudged: store.Table<Key, Run> = store.Table(),
  pub claims: store.Table<(Text, Int), OpenClaim, store.InMemory, ClaimIndexes> = store.Table(),
  pub trims: store.Table<Key, OpenTrim, store.InMemory, TrimIndexes> = store.Table(),
  pub failures: store.Table<Key, FailureGroup, store.InMemory, FailureIndexes> = store.Table(),
  pub milestones: store.Table<(Text, Int), Milestone> = store.Table(),
  pub seeds: store.Table<Key, Seed> = store.Table(),
  pub branches: BranchTable = store.Table(),
  pub rotation: Rotation = store.Table(),  // the seeds that aren't retired
}

pub State is store.Tables

pub fn State.new() -> State { State {} }

pub const database = saved_state.Database<State>.new()

pub fn State.build(self, name: Str) -> Build { error.found(@builds.get(name)) }

// A closed build can be read, but takes no more work.
pub fn State.open_build(self, name: Str) -> Build {
  build = @build(name)
  if not build.is_open {
    fail error.conflict("the build is closed", code: "build_closed")
  }

  build
}

pub fn State.focus(self, build: Str) -> List<BranchId> { @focuses.get(build)?.branches else [] }

pub fn State.seed(self, build: Str, id: Str) -> Seed { error.found(@seeds.get((build, id))) }

// main.stet has a claim about every call of this.
pub fn State.add_unjudged(edit self, build: Str, id: Str, run: Run) {
  @unjudged.insert((build, id), run)
}

pub fn State.remove_unjudged(edit self, build: Str, id: Str) { @unjudged.remove((build, id)) }

pub fn State.standing(self, build: Str, id: Str) -> Standing {
  @rotation.get((build, id)) else panic("the caller knows that this seed isn't retired")
}

// Returns the branches that this seed keeps, in ascending order. A retired seed keeps none.
pub fn State.kept_by(self, build: Str, id: Str) -> List<BranchId> {
  claim every branch: BranchId {
    result.has(branch) == (@branches.row((build, branch))?.keeper == id)
  }

  @branches.all_with_key(it => it.keeper, (build, id)).keys().map(key => key.1)
}

// Returns true if this seed keeps some branches, and they're all among those that were reached.
pub fn State.can_be_replaced(self, build: Str, id: Str, reached: [BranchId]) -> Bool {
  claim result
    == (is_keeper(@branches, build, id) and every branch: BranchId {
      if @branches.row((build, branch))?.keeper == id { reached.has(branch) }
    })

  (kept, found) = (@kept_by(build, id), Set.of(reached))
  not kept.is_empty() and kept.all(branch => found.has(branch))
}

pub fn State.is_revoked(self, worker: Str) -> Bool {
  @workers.read(worker, row => row.key_hash is not none) != true
}

// A revoked worker's finds are dropped after its key is ended, and count for nothing meanwhile.
pub fn State.is_withdrawn(self, candidate: Candidate) -> Bool {
  run = candidate.first_run else return false
  candidate.parent is not none and @is_revoked(run.worker)
}

// A revoked worker's run stays in its row until the candidate's next result, but no longer counts.
pub fn State.counts(self, run: Run?) -> Bool { run is some(made) and not @is_revoked(made.worker) }

// Returns the candidate as it would be if revoked workers had never run it.
pub fn State.without_revoked_runs(self, take candidate: Candidate) -> Candidate {
  var left = candidate
  if not @counts(left.second_run) { left.second_run = none }
  if not @counts(left.first_run) { left.first_run = left.second_run.take() }
  left
}

// Returns the worker's id.
pub fn State.worker_with_key(self, hash: Str) -> Text? {
  (id, _) = try @workers.find(it => it.key_hash, hash)
  id
}

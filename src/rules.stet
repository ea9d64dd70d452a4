// What every change to the stored data has to obey, whichever route makes it. A change that breaks
// a rule saves nothing.
part of state

pub State is saved_state.Stored {
  fn rules(before: State, after: State, edit tx: Tx) {
    confirmed = tx.keeps_rule(
      "a seed is added only when a second worker confirms a new branch or a trim, and never changes",
      seeds_are_confirmed(before, after),
    )
    proved require confirmed

    traceable = tx.keeps_rule(
      "a seed names the two workers that ran it, and the seed that it was varied from",
      seeds_are_traceable(before, after),
    )
    proved require traceable

    from_enrolled = tx.keeps_rule(
      "a revoked worker's find is never admitted, and nor does its run admit anything",
      seeds_are_from_enrolled_workers(before, after),
    )
    proved require from_enrolled

    loses_nothing = tx.keeps_rule(
      "a trim is admitted only with every branch that its seed keeps",
      trims_reach_what_is_kept(before, after),
    )
    proved require loses_nothing

    real_trims = tx.keeps_rule(
      "a waiting trim comes from a report on its seed, and is shorter",
      waiting_trims_have_a_source(before, after, tx.user_id),
    )
    proved require real_trims

    own_runs = tx.keeps_rule(
      "a run is recorded only by the worker that made it",
      runs_are_first_hand(before, after, tx.user_id),
    )
    proved require own_runs

    one_try = tx.keeps_rule(
      "a run is saved for judging only by the worker that has its check, and never changes",
      unjudged_runs_are_first_hand(before, after, tx.user_id),
    )
    proved require one_try

    same_sequence = tx.keeps_rule(
      "a candidate keeps its operations, its parent and whether it's a trim",
      candidates_are_fixed(before, after),
    )
    proved require same_sequence

    own_checks = tx.keeps_rule(
      "a check is given only to the worker that asks for it",
      checks_are_asked_for(before, after, tx.user_id),
    )
    proved require own_checks

    kept = tx.keeps_rule(
      "a covered branch keeps a seed that isn't retired",
      branches_are_kept(before, after),
    )
    proved require kept

    // The proofs of these two need each keeper's recorded length to be right, so they're at the
    // end.
    to_shorter = branches_pass_to_shorter_seeds(before, after)
    tx.guard_rule("a branch passes only to a shorter seed", to_shorter)
    shrinks = trims_shrink_the_collection(before, after)
    tx.guard_rule("an admitted trim retires its seed, and is shorter", shrinks)

    stay_retired =
      tx.keeps_rule("a retired seed never comes back", only_new_seeds_enter(before, after))
    proved require stay_retired

    one_build = tx.keeps_rule(
      "coverage changes only in a build that gains a seed",
      coverage_has_a_source(before, after),
    )
    proved require one_build

    effort_reported = tx.keeps_rule(
      "effort comes only from a report on one of that build's claims or trims",
      effort_has_a_source(before, after, tx.user_id, tx.now),
    )
    proved require effort_reported

    finds_reported = tx.keeps_rule(
      "a run comes only from a claim, a trim or a check in its own build",
      runs_have_a_source(before, after, tx.user_id, tx.now),
    )
    proved require finds_reported

    failures_reported = tx.keeps_rule(
      "a failure comes only from a claim, a trim or a check in its own build",
      failures_have_a_source(before, after, tx.user_id, tx.now),
    )
    proved require failures_reported

    real_turns = tx.keeps_rule(
      "a seed's wait ends only when a claim is given that seed",
      turns_are_real(before, after),
    )
    proved require real_turns

    counted = tx.keeps_rule(
      "every claim is counted, and is made by a worker for itself",
      claims_are_counted(before, after, tx.user_id),
    )
    proved require counted

    own_trims = tx.keeps_rule(
      "a trim is given only to the worker that asks, for a seed that isn't out to another",
      trims_are_asked_for(before, after, tx.user_id, tx.now),
    )
    proved require own_trims

    revocable = tx.keeps_rule(
      "a change to a worker touches no candidate, claim or trim",
      workers_change_alone(before, after),
    )
    proved require revocable

    only_steers = tx.keeps_rule(
      "a change of focus admits nothing, retires nothing, and neither wakes nor rests a seed",
      focus_only_steers(before, after),
    )
    proved require only_steers

    if tx.role < access.maintainer_role {
      set_up = tx.keeps_rule(
        "only a maintainer changes workers and builds' settings",
        set_up_is_unchanged(before, after),
      )
      proved require set_up

      own_claims = tx.keeps_rule(
        "a worker can end only its own claims",
        after.claims.all_old_rows(before.claims, open => open.worker == tx.user_id),
      )
      proved require own_claims

      ends_own_trims = tx.keeps_rule(
        "a worker can end only its own trims",
        after.trims.all_old_rows(
          before.trims,
          open => open.worker == tx.user_id or open.expires_at <= tx.now,
        ),
      )
      proved require ends_own_trims

      keeps_failures = tx.keeps_rule(
        "only a maintainer discards a failure group",
        after.failures.all_changes(before.failures, (_, _, group) => group is not none),
      )
      proved require keeps_failures

      no_veto = tx.keeps_rule(
        "one worker can't drop a maintainer's sequence or another worker's find",
        drops_take_two_workers(before, after, tx.user_id),
      )
      proved require no_veto
    }

    // These are about every row, so they're proved and never run.
    if not tx.skips_proof {
      proved require if before.is_on_schedule() { after.is_on_schedule() }
      proved require if before.has_true_focus() { after.has_true_focus() }
      proved require if before.has_exact_coverage() { after.has_exact_coverage() }
      proved require if before.has_exact_coverage() and before.has_shortest_keepers() {
        after.has_shortest_keepers() and to_shorter
      }

      proved require if before.has_shorter_trims() { after.has_shorter_trims() }
      proved require if before.has_shortest_keepers()
          and before.has_shorter_trims()
          and before.has_exact_coverage() {
        shrinks
      }

      proved require if before.has_shortest_keepers()
          and before.has_shorter_trims()
          and before.is_compact() {
        after.is_compact()
      }
    }
  }

  // A key may be revoked while its request is running.
  fn check_caller(self, user: saved_state.AppUser, _now: Moment) {
    if user.key_hash is some(hash) and @worker_with_key(hash) is none {
      fail error.new(401, code: "key_revoked")
    }
  }
}

// Both runs were saved before this change, so the worker can't take one back if it's refused.
fn seeds_are_confirmed(before: State, after: State) -> Bool {
  after.seeds.all_changes(before.seeds, (key, old_seed, new_seed) => {
    seed = new_seed else return false
    candidate = before.candidates.get(key) else return false
    later = before.unjudged.get(key) else return false
    old_seed is none
      and candidate.checker == later.worker
      and not candidate.was_run_by(later.worker)
      and vouches_for(later, seed)
      and seed.operations == candidate.operations
      and (vouches_for(candidate.first_run, seed) or vouches_for(candidate.second_run, seed))
      and (candidate.trimmed_seed() is not none
        or seed.branches.any(branch => not before.branches.has((key.0, branch))))
  })
}

// The run reached each of the seed's branches, and no more than as many others.
fn vouches_for(made: Run?, seed: Seed) -> Bool {
  run = made else return false
  reached = Set.of(run.branches)
  seed.branches.all(branch => reached.has(branch)) and seed.branches.size * 2 >= run.branches.size
}

fn seeds_are_traceable(before: State, after: State) -> Bool {
  after.seeds.all_changes(before.seeds, (key, _, new_seed) => {
    seed = new_seed else return true
    Candidate { first_run, second_run, parent, .. } = before.candidates.get(key) else return false
    ((first_run?.worker == seed.first_worker and vouches_for(first_run, seed))
        or (second_run?.worker == seed.first_worker and vouches_for(second_run, seed)))
      and before.unjudged.get(key)?.worker == seed.second_worker
      and seed.parent == parent
  })
}

fn State.has_key(self, worker: Str) -> Bool { @workers.get(worker)?.key_hash is not none }

fn seeds_are_from_enrolled_workers(before: State, after: State) -> Bool {
  after.seeds.all_changes(before.seeds, (key, _, new_seed) => {
    seed = new_seed else return true
    if not before.has_key(seed.first_worker) or not before.has_key(seed.second_worker) {
      return false
    }

    if seed.parent is none { return true }
    finder = before.candidates.get(key)?.first_run?.worker else return true
    before.has_key(finder)
  })
}

// A seed has only branches that both of its runs reached, so both reached these.
fn trims_reach_what_is_kept(before: State, after: State) -> Bool {
  after.seeds.all_changes(before.seeds, (key, _, new_seed) => {
    seed = new_seed else return true
    parent = before.candidates.get(key)?.trimmed_seed() else return true
    reached = Set.of(seed.branches)
    before.branches
      .all_with_key(it => it.keeper, (key.0, parent))
      .keys()
      .all(kept => reached.has(kept.1))
  })
}

// The trim's seed leaves the collection, and nothing enters it but the trim, which is shorter.
fn trims_shrink_the_collection(before: State, after: State) -> Bool {
  after.seeds.all_changes(before.seeds, (key, _, new_seed) => {
    seed = new_seed else return true
    parent = before.candidates.get(key)?.trimmed_seed() else return true
    before.rotation.has((key.0, parent))
      and not after.rotation.has((key.0, parent))
      and before.seed_length(key.0, parent) is some(length)
      and seed.operations.size < length
      and after.rotation.all_changes(
        before.rotation,
        (other, was, _) => was is not none or other == key,
      )
  })
}

fn waiting_trims_have_a_source(before: State, after: State, user: Str) -> Bool {
  after.candidates.all_changes(before.candidates, ((build, _), was, now) => {
    trim = now else return true
    if was is not none or not trim.is_trim { return true }
    parent = trim.parent else return false
    ends_trim_on(before, after, build, parent)
      and trim.first_run?.worker == user
      and before.seed_length(build, parent) is some(length)
      and trim.operations.size < length
  })
}

fn runs_are_first_hand(before: State, after: State, user: Str) -> Bool {
  after.candidates.all_changes(before.candidates, (key, was, now) => {
    candidate = now else return true
    is_first_hand(candidate.first_run, key, candidate, was, before, user)
      and is_first_hand(candidate.second_run, key, candidate, was, before, user)
  })
}

// Either the run was already saved, for the same operations, or it's the user's.
fn is_first_hand(
  stored: Run?,
  key: Key,
  candidate: Candidate,
  was: Candidate?,
  before: State,
  user: Str,
) -> Bool {
  run = stored else return true
  is_unchanged = was is some(earlier)
    and (earlier.first_run == run or earlier.second_run == run or before.unjudged.get(key) == run)
    and earlier.operations == candidate.operations
  is_unchanged or (run.worker == user and before.workers.has(user))
}

fn unjudged_runs_are_first_hand(before: State, after: State, user: Str) -> Bool {
  after.unjudged.all_changes(before.unjudged, (key, was, now) => {
    run = now else return true
    was is none
      and run.worker == user
      and before.workers.has(user)
      and before.candidates.get(key) is some(candidate)
      and candidate.checker == user
      and not candidate.was_run_by(user)
  })
}

// Returns the worker whose run of this candidate a change may record. One that's waiting to be
// judged comes before the user's.
fn State.runner(self, key: Key, user: Str) -> Text { @unjudged.get(key)?.worker else user }

// A candidate that isn't admitted leaves only once two workers have run it, not counting its
// finder, or for a reason that lies with its finder. A trim also leaves once its seed is retired.
fn drops_take_two_workers(before: State, after: State, user: Str) -> Bool {
  after.candidates.all_changes(before.candidates, (key, was, now) => {
    if now is not none or (after.seeds.has(key) and not before.seeds.has(key)) { return true }
    candidate = was else return true
    if candidate.trimmed_seed() is some(seed) and not after.rotation.has((key.0, seed)) {
      return true
    }

    by_first = candidate.parent is none and before.is_enrolled_run(candidate.first_run)
    by_second = before.is_enrolled_run(candidate.second_run)
    runner = before.runner(key, user)
    by_runner =
      candidate.checker == runner and not candidate.was_run_by(runner) and before.has_key(runner)
    if (by_first and by_second) or (by_runner and (by_first or by_second)) { return true }
    if candidate.parent is none { return false }

    found = candidate.first_run else return true
    (found.worker == user and by_second)
      or not before.has_key(found.worker)
      or (not candidate.is_trim
        and found.branches.all(branch => before.branches.has((key.0, branch))))
  })
}

fn candidates_are_fixed(before: State, after: State) -> Bool {
  after.candidates.all_changes(before.candidates, (_, was, now) => {
    (earlier, candidate) = (was else return true, now else return true)
    candidate.operations == earlier.operations
      and candidate.parent == earlier.parent
      and candidate.is_trim == earlier.is_trim
  })
}

fn checks_are_asked_for(before: State, after: State, user: Str) -> Bool {
  after.candidates.all_changes(before.candidates, (_, was, now) => {
    checker = now?.checker else return true
    was?.checker == checker or (checker == user and before.workers.has(user))
  })
}

fn branches_are_kept(before: State, after: State) -> Bool {
  has_keepers = after.branches.all_changes(before.branches, ((build, _), was, now) => {
    branch = now else return false
    was?.keeper == branch.keeper or after.rotation.has((build, branch.keeper))
  })

  has_keepers and after.rotation.all_changes(before.rotation, (key, _, standing) => {
    standing is not none or after.branches.count_by(it => it.keeper, key) == 0
  })
}

fn branches_pass_to_shorter_seeds(before: State, after: State) -> Bool {
  after.branches.all_changes(before.branches, ((build, _), was, now) => {
    (old_keeper, new_keeper) = (was?.keeper else return true, now?.keeper else return false)
    if old_keeper == new_keeper { return true }
    old_length = before.seed_length(build, old_keeper) else return false
    after.seed_length(build, new_keeper) is some(length) and length < old_length
  })
}

fn State.seed_length(self, build: Str, id: Str) -> Int? {
  @seeds.read((build, id), seed => seed.operations.size)
}

fn only_new_seeds_enter(before: State, after: State) -> Bool {
  after.rotation.all_changes(before.rotation, (key, was, _) => {
    was is not none or (after.seeds.has(key) and not before.seeds.has(key))
  })
}

fn gains_a_seed(before: State, after: State, build: Str) -> Bool {
  after.seeds.count_under(build) > before.seeds.count_under(build)
}

fn coverage_has_a_source(before: State, after: State) -> Bool {
  after.branches.all_changes(before.branches, (key, _, _) => gains_a_seed(before, after, key.0))
    and after.milestones.all_changes(before.milestones, ((build, _), was, _) => {
      was is none and gains_a_seed(before, after, build)
    })
}

// A report ends one claim, which is the user's own and hasn't expired, and touches no other.
fn is_report(before: State, after: State, user: Str, now: Moment) -> Bool {
  after.claims.size() == before.claims.size() - 1
    and after.claims.all_changes(before.claims, (_, was, left) => {
      left is none and was is some(open) and open.worker == user and now < open.expires_at
    })
}

// In a report, these two say which build and which seed its claim was for.
fn ends_claim_in(before: State, after: State, build: Str) -> Bool {
  after.claims.count_under(build) < before.claims.count_under(build)
}

fn ends_claim_on(before: State, after: State, build: Str, seed: Str) -> Bool {
  ends_claim_in(before, after, build)
    and after.claims.all_old_rows(before.claims, open => open.seed == seed)
}

// The same for a report on a trim.
fn is_trim_report(before: State, after: State, user: Str, now: Moment) -> Bool {
  after.trims.size() == before.trims.size() - 1
    and after.trims.all_changes(before.trims, (_, was, left) => {
      left is none and was is some(open) and open.worker == user and now < open.expires_at
    })
}

fn ends_trim_in(before: State, after: State, build: Str) -> Bool {
  after.trims.count_under(build) < before.trims.count_under(build)
}

fn ends_trim_on(before: State, after: State, build: Str, seed: Str) -> Bool {
  before.trims.has((build, seed)) and not after.trims.has((build, seed))
}

fn gains_a_variation(before: State, after: State, build: Str, parent: Str) -> Bool {
  gains_a_seed(before, after, build)
    and after.seeds.all_changes(before.seeds, (_, _, seed) => seed?.parent == parent)
}

// A trim's effort counts for its build, but never for its seed.
fn effort_has_a_source(before: State, after: State, user: Str, now: Moment) -> Bool {
  reports = is_report(before, after, user, now)
  reports_trim = is_trim_report(before, after, user, now)
  in_builds = after.builds.all_changes(before.builds, (name, was, build) => {
    is_unchanged = (build?.effort else 0) == (was?.effort else 0)
    is_unchanged
      or (reports and ends_claim_in(before, after, name))
      or (reports_trim and ends_trim_in(before, after, name))
  })

  in_builds and after.rotation.all_changes(before.rotation, ((build, id), was, standing) => {
    effort = standing?.fruitless_effort else return true
    effort == (was?.fruitless_effort else 0)
      or (effort == 0 and gains_a_variation(before, after, build, id))
      or (reports and ends_claim_on(before, after, build, id))
  })
}

// A run is either the result of that candidate's check, or a new find in a report, which may
// replace others in its build.
fn runs_have_a_source(before: State, after: State, user: Str, now: Moment) -> Bool {
  are_checks = after.candidates.all_changes(before.candidates, (key, was, changed) => {
    candidate = changed else return true
    if was?.first_run == candidate.first_run and was?.second_run == candidate.second_run {
      return true
    }

    was is some(earlier) and adds_a_run(before, earlier, candidate, before.runner(key, user))
  })

  if are_checks { return true }
  if is_trim_report(before, after, user, now) {
    return after.candidates.all_changes(before.candidates, ((build, _), was, changed) => {
      find = changed else return ends_trim_in(before, after, build)
      was is none
        and find.second_run is none
        and find.parent is some(parent)
        and ends_trim_on(before, after, build, parent)
    })
  }

  is_report(before, after, user, now)
    and after.candidates.all_changes(before.candidates, ((build, _), was, changed) => {
      find = changed else return ends_claim_in(before, after, build)
      was is none
        and find.second_run is none
        and find.parent is some(parent)
        and ends_claim_on(before, after, build, parent)
    })
}

// The worker that has the check adds its one run, after any that still counts.
fn adds_a_run(before: State, was: Candidate, now: Candidate, worker: Str) -> Bool {
  if was.checker != worker or was.was_run_by(worker) { return false }

  // A find has to keep its finder's run, or it would pass for someone else's.
  if was.parent is not none and was.first_run is not none and now.first_run != was.first_run {
    return false
  }

  match (before.is_enrolled_run(was.first_run), before.is_enrolled_run(was.second_run)) {
    (false, false) => now.first_run?.worker == worker and now.second_run is none
    (true, false) => now.first_run == was.first_run and now.second_run?.worker == worker
    (false, true) => now.first_run == was.second_run and now.second_run?.worker == worker
    (true, true) => false
  }
}

fn State.is_enrolled_run(self, run: Run?) -> Bool { run is some(made) and @has_key(made.worker) }

// A check's result ends one check, which is the user's own and in this build, and touches no other.
fn ends_check_in(before: State, after: State, build: Str, user: Str) -> Bool {
  checks_held = after.candidates.total_change(
    before.candidates,
    candidate => if candidate.checker is none { 0 } else { 1 },
  )

  checks_held == -1 and after.candidates.all_changes(before.candidates, (key, was, left) => {
    key.0 == build and was?.checker == user and left?.checker is none
  })
}

fn failures_have_a_source(before: State, after: State, user: Str, now: Moment) -> Bool {
  reports = is_report(before, after, user, now)
  reports_trim = is_trim_report(before, after, user, now)
  after.failures.all_changes(before.failures, ((build, _), _, group) => {
    group is none
      or (reports and ends_claim_in(before, after, build))
      or (reports_trim and ends_trim_in(before, after, build))
      or ends_check_in(before, after, build, user)
  })
}

fn turns_are_real(before: State, after: State) -> Bool {
  after.rotation.all_changes(before.rotation, ((build, id), was, now) => {
    standing = now else return true
    if was?.waiting_since == standing.waiting_since { return true }
    is_admitted = not before.seeds.has((build, id))
    is_claimed = after.claims.get((build, standing.waiting_since))?.seed == id
    after.builds.get(build)?.claims == standing.waiting_since and (is_admitted or is_claimed)
  })
}

fn claims_are_counted(before: State, after: State, user: Str) -> Bool {
  never_falls = after.builds.all_changes(before.builds, (_, was, now) => {
    now is some(build) and build.claims >= (was?.claims else 0)
  })

  never_falls and after.claims.all_changes(before.claims, ((build, number), _, now) => {
    open = now else return true
    open.worker == user
      and before.workers.has(user)
      and before.builds.get(build) is some(was)
      and was.claims < number
      and after.builds.get(build)?.claims == number
  })
}

fn trims_are_asked_for(before: State, after: State, user: Str, now: Moment) -> Bool {
  after.trims.all_changes(before.trims, (_, was, given) => {
    open = given else return true
    is_out = was is some(earlier) and now < earlier.expires_at
    open.worker == user and before.workers.has(user) and not is_out
  })
}

// A change that takes too long is refused, so a worker mustn't be able to slow down the one that
// ends its key.
fn workers_change_alone(before: State, after: State) -> Bool {
  after.workers.all_old_rows(before.workers, _ => false)
    or (after.candidates.all_changes(before.candidates, (_, _, _) => false)
      and after.claims.all_changes(before.claims, (_, _, _) => false)
      and after.trims.all_changes(before.trims, (_, _, _) => false))
}

// A seed that enters or leaves the collection has a standing on only one side, so that fails too.
fn focus_only_steers(before: State, after: State) -> Bool {
  after.focuses.all_changes(before.focuses, (_, _, _) => false)
    or (after.seeds.all_changes(before.seeds, (_, _, _) => false)
      and after.rotation.all_changes(before.rotation, (_, was, now) => {
        was?.is_resting == now?.is_resting and was?.fruitless_effort == now?.fruitless_effort
      }))
}

fn set_up_is_unchanged(before: State, after: State) -> Bool {
  after.workers.all_changes(before.workers, (_, _, _) => false)
    and after.focuses.all_changes(before.focuses, (_, _, _) => false)
    and after.builds.all_changes(
      before.builds,
      (_, was, now) => was.map(build => build.settings()) == now.map(build => build.settings()),
    )
}

fn Build.settings(self) -> (Int, Int, Int, Bool) {
  (@turn_within, @max_budget, @rest_after, @is_open)
}

// Every seed that isn't retired has waited fewer claims than its build's set number, and has one
// reserved within that number.
spec fn State.is_on_schedule(self) -> Bool {
  every name: Text, id: Text {
    if @rotation.row((name, id)) is some(standing) {
      @builds.row(name) is some(build)
        and standing.waiting_since <= build.claims < standing.due
        and standing.due <= standing.waiting_since + build.turn_within
    }
  }
}

// Each build covers exactly the branches that its own seeds reached, and each of those is reached
// by a seed of that build that isn't retired.
spec fn State.has_exact_coverage(self) -> Bool {
  (every build: Text, branch: BranchId {
    if @branches.row((build, branch)) is some(covered) {
      @rotation.row((build, covered.keeper)) is not none
        and @seeds.row((build, covered.keeper)) is some(keeper)
        and keeper.branches.has(branch)
    }
  })
    and every build: Text, id: Text {
      if @seeds.row((build, id)) is some(seed) {
        every branch in seed.branches { @branches.row((build, branch)) is not none }
      }
    }
}

// No seed that reaches a branch, retired or not, is shorter than that branch's keeper.
pub spec fn State.has_shortest_keepers(self) -> Bool {
  (every build: Text, branch: BranchId {
    if @branches.row((build, branch)) is some(covered) {
      @seeds.row((build, covered.keeper)) is some(keeper)
        and keeper.operations.size == covered.keeper_length
    }
  })
    and every build: Text, id: Text {
      if @seeds.row((build, id)) is some(seed) {
        every branch in seed.branches {
          @branches.row((build, branch)) is some(covered)
            and covered.keeper_length <= seed.operations.size
        }
      }
    }
}

// Each seed's standing is in step with its own build's focus.
pub spec fn State.has_true_focus(self) -> Bool {
  every build: Text, id: Text {
    if @rotation.row((build, id)) is some(standing) {
      @seeds.row((build, id)) is some(seed)
        and is_true_mark(standing.is_focused, seed, @focuses.row(build))
    }
  }
}

// A seed is marked as focused only if it reaches a branch of the focus. One that does is marked,
// given that both lists are in order.
pub spec fn is_true_mark(is_focused: Bool, seed: Seed, focus: Focus?) -> Bool {
  wanted = focus else return not is_focused
  reaches = any branch in seed.branches { wanted.branches.has(branch) }
  if are_ascending(seed.branches) and are_ascending(wanted.branches) {
    is_focused == reaches
  } else {
    reaches or not is_focused
  }
}

// Every waiting trim has fewer operations than its seed.
spec fn State.has_shorter_trims(self) -> Bool {
  every build: Text, id: Text {
    if @candidates.row((build, id)) is some(trim) and trim.trimmed_seed() is some(parent) {
      @seeds.row((build, parent)) is some(seed) and trim.operations.size < seed.operations.size
    }
  }
}

// Every seed that isn't retired is the keeper of some branch.
pub spec fn State.is_compact(self) -> Bool {
  every build: Text, id: Text {
    if @rotation.row((build, id)) is not none { is_keeper(@branches, build, id) }
  }
}

pub spec fn is_keeper(branches: BranchTable, build: Str, id: Str) -> Bool {
  any branch: BranchId { branches.row((build, branch))?.keeper == id }
}

// The same seeds are in both, with the same waits and effort.
pub spec fn has_same_schedule(was: Rotation, now: Rotation) -> Bool {
  every key: Key {
    now.row(key)?.waiting_since == was.row(key)?.waiting_since
      and now.row(key)?.due == was.row(key)?.due
      and now.row(key)?.fruitless_effort == was.row(key)?.fruitless_effort
  }
}

pub proof fn new_state_is_valid() {
  claim State {}.has_exact_coverage() and State {}.is_on_schedule()
  claim State {}.has_shortest_keepers() and State {}.is_compact()
  claim State {}.has_shorter_trims() and State {}.has_true_focus()
}

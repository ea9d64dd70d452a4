# Notes

## Open questions
None.

## Rules that must always hold
1. A seed is admitted only when runs by two different workers agree, and neither worker has been
   revoked. So both reached each of its branches, and at least one was new, unless it's a trim. The
   seed names both.
2. Retiring seeds never loses a covered branch. A seed is retired when shorter ones cover it, not
   before, and for good.
3. What is reached, found or spent in one build never counts in another, and nor do its failures.
4. No seed is forgotten. Until it's retired, it gets a turn within its build's set number of claims.
5. A claim or a trim is reported once, by the worker that asked for it, and a result that was
   acknowledged is kept. A maintainer's discarding a failure group is a deliberate exception.
6. Only maintainers set up builds, enroll workers, and read or discard failures. A worker can be
   revoked however much it has sent, and none of its finds is admitted after that.
7. A check is blind. While a candidate waits, a worker learns nothing of the branches of anyone
   else's run of it, except whether any is still uncovered, and whether its own one run agreed. A
   check doesn't say whether it's of a trim. A worker may be told which branches a seed keeps,
   although the first run of its trim has to reach those. However short the disk or memory is, a
   worker gets one try: no refusal tells it whether its run agreed and then lets it send another.
8. One worker's results are never enough to drop a maintainer's sequence or another worker's find.
9. An admitted trim retires its seed and loses no covered branch, so it leaves the collection with
   fewer operations and no more seeds.
10. A trim is admitted only when runs by two different workers, neither revoked, both reached every
    branch that its seed keeps.
11. Changing the focus admits nothing, retires nothing, and neither wakes nor rests a seed.
12. With no focus, claims go just as they did before builds could have one.
13. A copy of the collection, read to its last page, reaches every branch that was covered when it
    was begun.

## Other rules
### Candidates
- A candidate gets up to three runs, by different workers. A find's own run is its first. A
  maintainer's sequence starts with none, and a maintainer can't run it.
- Two runs agree when neither failed, they share an uncovered branch, and the branches that they
  share are at least half of each run's distinct branches.
- A result that agrees with an earlier run admits the candidate, with the branches that those two
  share. If it agrees with both, the earlier is taken, and the other is outvoted.
- Otherwise the candidate is dropped if that was its third run, if two of its runs have each failed
  or have no uncovered branch, or if it's a find and its finder's branches are all covered. If not,
  it goes to the back of the queue. A result with a failure is a run too.
- A candidate that comes to meet either of the last two conditions while it waits is dropped when it
  would next be handed out. Until then it's listed as waiting.
- A dropped candidate may be reported again. A flaky sequence can so become a seed twice.
- A sequence that reaches nothing new is dropped even if it's shorter than a seed, unless it's a trim.
- A maintainer's sequence that a project's only two workers disagree on waits for a third worker, or
  for a maintainer to discard it.
- Checks go to the longest-waiting candidate that the worker hasn't run, and don't count as claims.
- Asking for a check or a trim takes about as long however many the worker has already done.
- A check is one worker's for ten minutes. Its result counts after that too, until another is given it.
- A worker may have 500 finds waiting in each build. A new one then replaces the one that has waited
  longest for a third run, counting from its second. If there's none, it gets `too_many_waiting`.
  A find can be replaced while a third worker is running it, and that result then gets 404.
- A second or third run is saved, which ends its check, and then judged. If there's no room for that,
  its outcome is `awaiting_room`, and it's judged by how things stand once there is, even in a closed
  build. Until then its candidate is listed as waiting, but isn't handed out or replaced.
- Such a run counts for nothing if its worker is revoked first, or its candidate is dropped.
- A repeat of that result, with its `Idempotency-Key`, gets `awaiting_room` or `admitted` if that's so
  by then. Otherwise it gets the outcome that a run that didn't agree had when it was saved.

### Trims
- A seed *keeps* the branches for which it's the shortest seed, or the oldest of several.
- A worker is given the seed with most operations, and of those the one admitted first. It has to have
  two or more, and not be retired, out for trimming or have a trim waiting. A full build gives none.
- A seed isn't given to a worker that has reported a trim of it, or to anyone once two have, whatever
  they reported. Expired trims and revoked workers don't count.
- A trim expires after an hour. It isn't a claim or a turn. Its effort counts for the build, but never
  toward the seed's resting. Its report's finds and failures are treated as a claim's are.
- The trimmed operations have to be the seed's, in order, with at least one left out and at least one
  left in. Otherwise the whole report gets `not_a_trim`, even if the seed has been retired.
- A trimmed sequence is queued, after its report's finds, if the seed isn't retired and it reached
  every branch that the seed keeps then. It's a find of that worker's, with two differences:
  - Two runs have to share every branch that the seed keeps at that moment, in place of an uncovered
    one. Only a new result is compared, so two that didn't agree aren't looked at again.
  - Having no uncovered branch never drops it, and its seed's retirement does. It's dropped in that
    change even if its check is out, and a result for it then gets 404.
- An admitted trim is a new seed, whose parent is the one that it retires. It adds to `seed_count`
  only for branches that its parent didn't reach, and to coverage over time only if it has a new one.
  So a trim of a trim counts a branch that the first trim lost and it reaches again.

### Seeds and claims
- Of two equally long seeds, the one admitted first is the shorter. So a seed is retired once each of
  its branches is reached by a seed with fewer operations, or an older one with as many.
- A seed whose rarest branch has a `seed_count` of k gets 1/k of the turns of one that's alone on a
  branch. That count includes retired seeds.
- A new seed gets the first claim that isn't reserved for another, whether or not it's focused. If a
  retirement has just freed that claim, and no focused seed is awake, an older seed that's also at
  the front of the line gets it, and the new one keeps the claim that it had reserved.
- An admission takes about as long however many seeds the build has, whether or not they've had a turn.
- The worker asks for an effort budget, and the build caps it.
- A claim is a turn even if it's never reported. It expires after a day.
- A seed rests once `rest_after` runs have been reported since it was admitted, or since a variation
  of it last was. Only such an admission wakes it, or a report after `rest_after` has been raised.
  A lowered `rest_after` also waits for its next report.
- A resting seed keeps its promised turn, and gets no others while any seed is awake. If every seed
  is resting, they share the claims.

### Focus
- A seed is *focused* if it isn't retired and reaches a branch of its build's `focus`. Each seed goes
  by its own branches, even a trim. `focused_seeds` counts them, resting or not.
- While any focused seed is awake, those that are share the claims, by the rarest of all their
  branches. Other seeds get only their first claim and their promised turns. They keep those turns
  even where they come all in a row, and a new seed waits behind them.
- If no focused seed is awake, claims go as they would with no focus.
- Only different branches count toward a focus's 1,000.
- A change of focus applies from the next claim. Nothing is made up for: a seed's wait in line stands
  still while the focus passes it over, and goes on from there afterwards.

### Builds
- `turn_within` can be raised, up to 100,000, but not lowered.
- A build holds at most `turn_within` seeds that aren't retired, and then shows `is_full`. It refuses
  even a seed that would retire others, so it never shrinks by itself.
- A full build hands out no checks, and refuses every second or third run with `build_full`, whatever
  it reached. The check stays open. It still takes a first run, or a result that reports a failure.
- A run that's waiting to be judged holds a place, so `build_full` can come before `is_full` does.
- A closed build can be read and reopened, but takes no claims, trims, checks, results or sequences.
  Builds and seeds are never deleted.

### Failures
- Failures aren't confirmed. They're grouped within a build, by the exact text of their location.
- In each build, a worker may be the first to report 1,000 locations, which is about 160 MB. A report
  that would pass that limit is refused whole.
- A maintainer can discard a group, even in a closed build or when memory is full. Its location then
  no longer counts against its first reporter, and a later failure there starts a new group.

### Workers
- A worker is whoever holds a key, so one volunteer's two machines can confirm each other. Maintainers
  can prevent that by giving a volunteer one key for all of their machines.
- `agreed` counts a worker's runs that were one of the two that admitted a seed. `outvoted` counts
  its runs, failed ones too, of candidates that the other two runs admitted. Both are over all builds,
  and leave out seeds that were admitted before there were counts.
- A revoked worker's runs stop counting on every waiting candidate as soon as its key ends. The
  candidate keeps its place in the queue. The worker's seeds, failures and counts stay.
- Revoking a worker drops its claims, trims and waiting finds, whoever else has run them. The key ends
  first. If the rest is cut off, revoking it again finishes the job. Until then its trims may keep
  seeds from other trimmers, and its finds may be listed or handed out, but a result for one gets 404.

### Limits
- Once memory is about 70% full, every second or third run is refused with 507, whatever it reached,
  and its check stays open. Other writes go on until 75%. It's refused on a full disk too.
- A worker may have 1,000 unreported claims, and 100 unreported trims in each build. At either limit
  it gets 429, even if there's nothing to give it. There's no limit on the rate of its requests.
- A worker that holds a trim keeps that seed from others for the hour, and may ask for it again after
  that. Revoking the worker frees it.
- A caller may use 100,000 idempotency keys in a day. A write with another then gets 429.

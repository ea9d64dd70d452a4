# Notes

## Open questions
- **What if a worker lists branches that it never reached?** A check is blind, but a result may list
  20,000 branches. One that lists every uncovered branch confirms any first run, without running it.
  Nothing refuses that, since the spec doesn't say how far two runs may differ. A seed names both of
  its workers, so a maintainer can trace one.
- **May one worker's word throw a candidate away?** It does: a check that confirms nothing new drops
  its candidate. So one broken machine that answers every check with no branches empties the queue,
  and nothing records who did it. The alternative is a third run before a candidate is dropped.
- **Should a revoked worker's run of a maintainer's sequence still count?** It does, though its finds
  don't. So a made-up first run still gets that sequence dropped, and a volunteer who's given a new
  key can confirm their own run. The alternative is to have those sequences run twice afresh.
- **Should old builds or junk failures be removable?** They aren't. One worker may store about 160 MB
  of failures in each build, which stay when it's revoked. Once memory is full, workers' writes get
  507 until the server is given more. Nor is there any limit on the rate of a worker's requests.
- **What if there are more seeds than the set number of claims?** They can't all get a turn then.
  The promise wins: a build holds at most `turn_within` seeds that aren't retired. Further
  candidates wait until a maintainer raises it, and the build shows `is_full` meanwhile. Even one
  that would retire other seeds waits, so a full build never shrinks by itself.
- **Is a resting seed "active"?** Here it keeps its promised turn, and gets no others while any seed
  is awake. So the promise holds on either reading.
- **Is a shorter sequence worth keeping if it reaches nothing new?** The spec keeps "only results
  that reach new parts of the code", so it's dropped. Only a seed that brought a new branch can
  retire another.
- **Which of two equally long seeds is the shorter?** The one admitted first. So a seed is retired
  once each of its branches is reached by a seed with fewer operations, or an older one with as many.
- **May one volunteer's two machines confirm each other?** Yes: a worker is whoever holds a key.
  Only maintainers issue keys, so they can give a volunteer one key for all of their machines.
- **Who sets the effort budget?** The worker asks for one, and the build caps it.

## Rules that must always hold
1. No seed gets in on one worker's word. A second worker has reached each of its branches too, and
   at least one of them was new. The seed names both workers.
2. Retiring seeds never loses a covered branch. A seed is retired when shorter ones cover it, not
   before, and for good.
3. What is reached, found or spent in one build never counts in another, and nor do its failures.
4. No seed is forgotten. Until it's retired, it gets a turn within its build's set number of claims.
5. A claim is reported once, by the worker that made it, and a result that was acknowledged is kept.
6. Only maintainers set up builds, enroll workers and read failures. A worker can be revoked however
   much it has sent, and none of its finds is admitted after that.
7. A check is blind. While a candidate waits, no other worker learns anything of its first run's
   branches, except whether any is still uncovered.

## Other rules
- A maintainer's sequence needs runs by two workers, as any other does. A maintainer can't be one.
- Checks go to the longest-waiting candidate, and don't count as claims.
- A check is one worker's for ten minutes. Its result counts after that too, until another is given it.
- A candidate is dropped if its check fails or confirms nothing new, or if other seeds cover its
  branches first. It may be reported again. A flaky sequence can so become a seed twice.
- A seed whose rarest branch is reached by k seeds, counting retired ones, gets 1/k of the turns of
  one that's alone on a branch. A new seed gets the first claim that isn't reserved for another.
- A claim is a turn even if it's never reported. It expires after a day.
- A seed rests once `rest_after` runs have been reported since it was admitted, or since a variation
  of it last was. Only such an admission wakes it, or a report after `rest_after` has been raised.
  A lowered `rest_after` also waits for its next report. If every seed is resting, they share the
  claims.
- `turn_within` can be raised, up to 100,000, but not lowered.
- A full build hands out no checks, and refuses every second run with `build_full`, whatever it
  reached. The check stays open. It still takes a first run, or a result that reports a failure.
- Once memory is about 70% full, every second run is refused with 507, whatever it reached, and its
  check stays open. Other writes go on until 75%.
- A closed build can be read and reopened, but takes no claims, checks, results or sequences.
  Builds and seeds are never deleted.
- Failures aren't confirmed. They're grouped within a build, by the exact text of their location.
- A worker may have 1,000 unreported claims. In each build it may have 500 finds waiting, and be the
  first to report 1,000 locations. A report that would pass that last limit is refused whole.
- A caller may use 100,000 idempotency keys in a day. A write with another then gets 429.
- Revoking a worker drops its claims and waiting finds. Its seeds, its failures and its runs of
  maintainers' sequences stay. The key ends first. If the rest is cut off, revoking it again finishes
  the job, and until then its finds may be listed or handed out, but a result for one gets 404.

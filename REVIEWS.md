# Reviews

## 2027-01-09, of e521281

I drove the built server over HTTP. Times are from a noisy machine with 4 cores.

### Bugs, worst first

**1. When memory is short, a refusal tells a worker that its guess at a check was right.**
- *Input.* Start with `STET_MEMORY=100M`, and make a build with a 40-character name. Queue one
  sequence. Worker A runs it and reaches branches 0 to 19,999, and worker B takes the check. In another
  build, report failures of 80 KB at new locations until a second run gets 507 (about 330), and then
  discard 10 groups, so that second runs are taken again. B now sends four results for its one check:
  0 to 19,999, then 0 to 19,899, then 100 to 19,999, and then 30,000 to 49,999.
- *Right answer.* Either the first admits the seed, or all four are refused alike. By rule 7 in
  NOTES.md, a worker learns only whether its *one* run agreed. NOTES.md also says that a shortage
  refuses a second run "whatever it reached".
- *What it did.* The three that agree each got 503 `unavailable`, and left the check open. The wrong
  one got 200 `awaiting_third_run`. So B tried four guesses, and learned which agreed. An honest run is
  refused too, while a wrong one counts.
- It was the same at 64M. It was also the same at 160M and 256M, when the sequence would retire 9,000
  seeds that each keep one of its branches. Some tries got 500 `unsure` or 507 instead of 503. It
  didn't happen at 512M or 1G, or at 160M with 2,000 seeds to retire.

**2. Starting a large build from an earlier one's seeds takes half an hour, where minutes would do.**
- *Input.* A build with `turn_within` 100,000. Queue 99,990 sequences of three operations, each of
  which reaches two shared branches and one of its own. Worker A takes checks until it gets 204, and
  then B does. Nobody claims meanwhile, since README.md has workers finish the checks first.
- *Right answer.* Each admission takes about as long as the last. A's 99,990 runs took 44 seconds.
  With claims made after every 500, 19,500 such seeds were queued, run twice and claimed in 25 seconds.
- *What it did.* B's first 8,000 admissions took 27 seconds, and its tenth 8,000 took 307. The first
  80,000 took 28 minutes, with a core busy throughout, and I stopped it at 84,000. By then one
  admission took over 50 ms, which every other write has to wait for. At the default size it's mild:
  9,000 seeds took 18 to 41 seconds.

**3. Asking for a check gets slower with each waiting sequence that the worker has already run.**
- *Input.* A default build with 100,000 sequences queued, of which 50 reach something new. There are
  two workers, and A runs three checks for each of B's, as when one volunteer's key has more machines.
- *Right answer.* Asking takes about as long however the workers' speeds compare, so that the queue
  is cleared in a few minutes.
- *What it did.* It took 21 minutes, and 16 of those were spent in `POST /builds/B/checks`. With 30,000
  sequences the server used 99 seconds of CPU, against 21 for workers of equal speed. A worker that
  has run all of 100,000 waiting sequences takes 0.18 seconds to get each 204, and that's a write too.

### For the owner to decide
These follow README.md and NOTES.md, but could hurt.
- **A focus stops for long stretches, and a new seed then waits.** With the default settings, 2,000
  seeds and one of them focused, it got 8,000 claims, and then the others got their promised turns all
  in a row. A new *focused* seed that was admitted just then waited 1,990 claims for its first. With no
  focus, it got the next one. The ticket says that it "still gets its first claim when it does now".
  With 9,000 seeds, the focus got a tenth of the claims, and the new seed waited 8,900.
- **A focus doesn't help once its seeds are resting.** One worker rested the only focused seed with ten
  empty reports of 10,000 runs. The focus then got no claims, though `focused_seeds` counts that seed.
- **A full build is stuck.** With `turn_within` 4 and four seeds, a focus changed nothing, no trim was
  given, and a sequence that would retire all four waited. At 100,000 the limit can't be raised.
- **A wrong trim can't be undone.** One worker reported a wrong trim, and another, which had been given
  that seed earlier, confirmed it by sending back its `keep`. The real seed was retired. Queuing it
  again didn't bring it back, since it reaches nothing new.
- **One worker can hold every check.** It took all 1,000 without reporting, and the next worker got 204.
- **A journal that's cut short is accepted.** With half of it gone, the server started without the later
  acknowledged work, and logged only that it had removed 72 torn bytes. That's the store's way.

### Tried, and found right
- 30,000 random steps against a model of my own, with admissions, trims, resting, changes of focus and
  restarts. It checked who may get each claim, `turn_within`, retiring and the counts, but not shares.
- Twelve callers at once with idempotency keys, while the focus kept changing and the server was killed
  every two seconds. No claim, effort or failure was lost or counted twice.
- Strangers and the wrong role, repeats, odd focuses, and odd text in locations, names and cursors.
- The largest reports, lists and revocations, one admission that retires 19,500 seeds, and changing the
  focus of 84,000 seeds amid claims. Revoking, closing and discarding with memory full.
- Data from the release before focuses, and from the one before third runs. The next 500 claims were
  the same in the old server and the new, and the old seeds were focused correctly.

I didn't wait for a check, a trim or a claim to expire, or fill the disk.

# Reviews

## 2027-01-09, of e521281

I drove the built server over HTTP. Times are from a noisy machine with 4 cores.

### Bugs, worst first

**1. When memory is short, a refusal tells a worker that its guess at a check was right.**
- *Input.* Start with `STET_MEMORY=100M`, and make a build with a 40-character name. Queue one
  sequence. Worker A runs it and reaches branches 0 to 19,999, and worker B takes the check. In another
  build, report failures of 80 KB at new locations until a second run gets 507 (about 330), and then
  discard 10 groups, so that second runs are taken again. B now sends four results for its one check:
  0 to 19,999, then 0 to 19,899, then 100 to 19,999, and then 30,000 to 49,999.
- *Right answer.* Either the first admits the seed, or all four are refused alike. By rule 7 in
  NOTES.md, a worker learns only whether its *one* run agreed. NOTES.md also says that a shortage
  refuses a second run "whatever it reached".
- *What it did.* The three that agree each got 503 `unavailable`, and left the check open. The wrong
  one got 200 `awaiting_third_run`. So B tried four guesses, and learned which agreed. An honest run is
  refused too, while a wrong one counts.
- It was the same at 64M. It was also the same at 160M and 256M, when the sequence would retire 9,000
  seeds that each keep one of its branches. Some tries got 500 `unsure` or 507 instead of 503. It
  didn't happen at 512M or 1G, or at 160M with 2,000 seeds to retire.

**2. Starting a large build from an earlier one's seeds takes half an hour, where minutes would do.**
- *Input.* A build with `turn_within` 100,000. Queue 99,990 sequences of three operations, each of
  which reaches two shared branches and one of its own. Worker A takes checks until it gets 204, and
  then B does. Nobody claims meanwhile, since README.md has workers finish the checks first.
- *Right answer.* Each admission takes about as long as the last. A's 99,990 runs took 44 seconds.
  With claims made after every 500, 19,500 such seeds were queued, run twice and claimed in 25 seconds.
- *What it did.* B's first 8,000 admissions took 27 seconds, and its tenth 8,000 took 307. The first
  80,000 took 28 minutes, with a core busy throughout, and I stopped it at 84,000. By then one
  admission took over 50 ms, which every other write has to wait for. At the default size it's mild:
  9,000 seeds took 18 to 41 seconds.

**3. Asking for a check gets slower with each waiting sequence that the worker has already run.**
- *Input.* A default build with 100,000 sequences queued, of which 50 reach something new. There are
  two workers, and A runs three checks for each of B's, as when one volunteer's key has more machines.
- *Right answer.* Asking takes about as long however the workers' speeds compare, so that the queue
  is cleared in a few minutes.
- *What it did.* It took 21 minutes, and 16 of those were spent in `POST /builds/B/checks`. With 30,000
  sequences the server used 99 seconds of CPU, against 21 for workers of equal speed. A worker that
  has run all of 100,000 waiting sequences takes 0.18 seconds to get each 204, and that's a write too.

### For the owner to decide
These follow README.md and NOTES.md, but could hurt.
- **A focus stops for long stretches, and a new seed then waits.** With the default settings, 2,000
  seeds and one of them focused, it got 8,000 claims, and then the others got their promised turns all
  in a row. A new *focused* seed that was admitted just then waited 1,990 claims for its first. With no
  focus, it got the next one. The ticket says that it "still gets its first claim when it does now".
  With 9,000 seeds, the focus got a tenth of the claims, and the new seed waited 8,900.
- **A focus doesn't help once its seeds are resting.** One worker rested the only focused seed with ten
  empty reports of 10,000 runs. The focus then got no claims, though `focused_seeds` counts that seed.
- **A full build is stuck.** With `turn_within` 4 and four seeds, a focus changed nothing, no trim was
  given, and a sequence that would retire all four waited. At 100,000 the limit can't be raised.
- **A wrong trim can't be undone.** One worker reported a wrong trim, and another, which had been given
  that seed earlier, confirmed it by sending back its `keep`. The real seed was retired. Queuing it
  again didn't bring it back, since it reaches nothing new.
- **One worker can hold every check.** It took all 1,000 without reporting, and the next worker got 204.
- **A journal that's cut short is accepted.** With half of it gone, the server started without the later
  acknowledged work, and logged only that it had removed 72 torn bytes. That's the store's way.

### Tried, and found right
- 30,000 random steps against a model of my own, with admissions, trims, resting, changes of focus and
  restarts. It checked who may get each claim, `turn_within`, retiring and the counts, but not shares.
- Twelve callers at once with idempotency keys, while the focus kept changing and the server was killed
  every two seconds. No claim, effort or failure was lost or counted twice.
- Strangers and the wrong role, repeats, odd focuses, and odd text in locations, names and cursors.
- The largest reports, lists and revocations, one admission that retires 19,500 seeds, and changing the
  focus of 84,000 seeds amid claims. Revoking, closing and discarding with memory full.
- Data from the release before focuses, and from the one before third runs. The next 500 claims were
  the same in the old server and the new, and the old seeds were focused correctly.

I didn't wait for a check, a trim or a claim to expire, or fill the disk.

## 2027-01-09, a second review, of e542467

The code is the same as above, so those three bugs still stand. I drove the built server over HTTP,
and looked where the first review didn't. For a full disk, I ran the server under a tracer that
capped the blocks in `DATA`, so that a write past the cap got ENOSPC and freed blocks could be used
again. I didn't fill a real disk.

### Bugs, worst first

**1. On a full disk, a run that agrees is refused and a wrong one is taken, so a check isn't blind.**
- *Input.* Queue one sequence. Worker A runs it and reaches branches 0 to 19, and worker B takes the
  check. Leave the disk with no free block, and make claims until one gets 507. B now sends four
  results for its one check: 0 to 19, then 0 to 18, then 1 to 19, and then 30,000 to 30,019.
- *Right answer.* Either the first admits the seed, or all four are refused alike. By rule 7 in
  NOTES.md, a worker learns only whether its *one* run agreed.
- *What it did.* The three that agree each got 507 `full`, and left the check open. The wrong one got
  200 `awaiting_third_run`. So B tried four guesses, and learned which agreed. An honest run is
  refused too, while a wrong one counts.
- A second run did that with 20 to 400 branches. With 5 it was admitted, and with 800 or more all four
  were refused. A third run did it with 2,000 and with 20,000, and its wrong result dropped the
  sequence.
- Unlike the first review's bug 1, this needs no large run and no narrow margin. README.md names a
  disk "with room for a small change but not a large one" as a gap, but any full disk is like that.
  A scene doesn't show it: under `set_disk_fault(:full)`, both kinds of result got 507.

**2. A worker that's far ahead on an import can be refused every check, with 422.**
- *Input.* A default build with one seed, which reaches branch 1. Queue 100,000 sequences of 30
  operations, such as `mkdir /d3/17`. Worker A runs them all, and each reaches 1 to 49. Worker B claims
  the seed, and reports twelve finds that reach 1, 2, and one that reaches 1, 99. B then runs one
  check, which is admitted and overtakes the twelve. A asks for a check.
- *Right answer.* 201, since there are finds that A hasn't run, and one of them is still new. With
  40,000 sequences, that's what A got.
- *What it did.* 422 `over_cpu`, "ask for less at once", though the request has no body. Each try took
  a second, and it was the same after a restart. A got no check until B had run between 16,000 and
  18,000 more. A worker that follows README.md never gets its 204 meanwhile, so it makes no claims.
- This is akin to the first review's bug 3, but here the worker gets no answer that it can use.

**3. Asking for a trim gets slower with each seed that the worker has trimmed and no other has yet.**
- *Input.* A build with `turn_within` 100,000, and 50,000 seeds of three operations. Two workers ask
  for trims until they get 204, and report each with no `trimmed`. A does three for each of B's.
- *Right answer.* It takes about as long however their speeds compare. Taking turns, they did all
  100,000 trims in 57 seconds.
- *What it did.* It took 11 minutes, with 609 seconds of the server's CPU against 37. The first 10,000
  took 22 seconds, and the sixth 10,000 took 145. Once A had finished, B's took 4 seconds for 10,000.

### For the owner to decide
These don't break a rule in README.md or NOTES.md, unless that's said, but could hurt.
- **A copy of the collection can miss covered branches.** With 101 seeds, I read the first page of
  `GET /builds/B/seeds`. A shorter sequence that had been queued earlier was then admitted, and retired
  the last seed. Neither was on any page, so the copy lacked a branch that was covered throughout.
  README.md suggests starting a build from such a copy, and doesn't say to close the old one first.
- **One worker can wipe out the way to reproduce a failure.** A made-up failure of one operation took
  the place of a real `shortest`. Where it came first, the real sequence that followed was counted but
  not kept. Revoking the worker brought nothing back.
- **A worker that makes up finds isn't `outvoted`.** Its 100 false finds cost two honest workers 200
  runs, and it showed `outvoted` 0. That's the count that README.md says to find a bad worker by.
- **Claims in a closed build can shut a worker out of the others.** With 1,000 out when their build was
  closed, it couldn't report them (409), or claim in an open build (429). They last a day. NOTES.md can
  be read as allowing 1,000 in each build, but the limit is over all of them.
- **A retry doesn't always get its reply, though README.md says that it's held for a day.** Once over
  half of memory was in use, repeating a claim with its `Idempotency-Key` got 409 `already_done` if the
  reply was 4 KB, but not if it was 1 KB. The worker then has a claim that it can't name. One worker's
  12,000 claims of a 6 KB seed, with keys, took 200M to that point. That's the store's way.
- **A clock that's put back holds up the queue.** In a scene, a sequence was queued while the clock was
  30 days fast. A day after the clock was corrected, a worker still got 204.
- **Some limits aren't written down.** A failure's `message` of over 16,384 bytes gets the whole report
  400, finds and all. A focus of 1,000 large branches, each sent six times, gets 413.

### Tried, and found right
- A check's ten minutes and a trim's hour, by the real clock and across restarts, with late results.
- Six workers with idempotency keys, while the disk kept filling and the server was killed 15 times.
  None of 10,467 claims, their effort or their failures, or of 1,821 seeds, was lost or counted twice.
- Revoking, closing, discarding and restarting on a full disk, after a worker had used all of the
  reserve that it could. Restarting with memory full of seeds or of failures.
- Shares of claims in 40 random builds, with resting and changes of focus. Over each 400 claims, every
  seed was within 2 of its share by NOTES.md, and `seed_count` was right.
- One admission that retired 18,000 seeds and dropped their waiting trims. It took 1.03 seconds, which
  is about all that a change may have.
- A key reused for another revocation or discard, a repeated enrollment, misspelled and repeated
  fields, odd numbers, and operations with NUL, CRLF or text that isn't Unicode.
- A second server on the same data, a flipped bit in the journal, a maintainer's token that was removed,
  and README.md's example and its figure of 30 MB.

I didn't wait a day for a claim or an idempotency key to expire.

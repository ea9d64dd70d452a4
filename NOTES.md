# Notes

## Open questions
- **What if there are more seeds than the set number of claims?** They can't all get a turn then.
  The promise wins: a build holds at most `turn_within` seeds that aren't retired. Further
  candidates wait until a maintainer raises it, and the build shows `is_full` meanwhile.
- **Is a resting seed "active"?** Here it keeps its promised turn, and gets no others while any seed
  is awake. So the promise holds on either reading.
- **Is a shorter sequence worth keeping if it reaches nothing new?** The spec keeps "only results
  that reach new parts of the code", so it's dropped. Only a seed that brought a new branch can
  retire another.
- **Which of two equally long seeds is the shorter?** The one admitted first. So a seed is retired
  once each of its branches is reached by a seed with fewer operations, or an older one with as many.
- **May one volunteer's two machines confirm each other?** Yes: a worker is whoever holds a key.
  Only maintainers issue keys, so they can give a volunteer one key for all of their machines.
- **Who sets the effort budget?** The worker asks for one, and the build caps it.

## Rules that must always hold
1. No seed gets in on one worker's word. A second worker has reached each of its branches too, and
   at least one of them was new.
2. Retiring seeds never loses a covered branch.
3. What is reached in one build never counts in another.
4. No seed is forgotten. Until it's retired, it gets a turn within its build's set number of claims.
5. A claim is reported once, by the worker that made it, and a result that was acknowledged is kept.
6. Only maintainers set up builds, enroll workers and read failures.

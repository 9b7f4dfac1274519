# Notes

## Open questions
- **What does a message look like?** SPEC.md gives no format. It's a line of `TIME HOST KIND RELEASE`.
- **What makes a host unknown?** Here it's silence: a host that hasn't stopped, and hasn't been heard from for a while. It stays live until it says that it stopped, since it may still be serving.
- **Is a rollback a rollout of its own?** Here it isn't. It reverses the rollout that it undoes, however much later it comes.

## Rules that must always hold
1. At every moment, the counts by release plus unknown equal the live hosts.
2. A host is counted under the release that it last reported, and as unknown once that report is stale.
3. Restarting on the same release never begins a rollout.
4. Adding hosts on a release that's already running never begins a rollout, unless they take the place of hosts on another.
5. A rollout isn't complete while any host still reports the release it replaced.
6. A line that can't be read is never skipped: the command names it, and gives no answer.

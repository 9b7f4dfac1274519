# Notes

No question about the spec is open.

## Rules that must always hold
1. At every moment, the counts by release plus unknown equal the live hosts.
2. A host is counted under the release that it last reported, and as unknown once that report is stale, until it stops or is presumed dead.
3. Restarting on the same release never begins a rollout.
4. Adding hosts on a release that's already running never begins a rollout, unless they take the place of hosts on another. README.md gives this rule's limit.
5. A rollout isn't complete while any host still reports the release it replaced, until a later rollout brings that release back.
6. A line that can't be read is never skipped: the command names it, and gives no answer.
7. A rollout that had finished is never shown as pausing or paused before its rollback. README.md gives this rule's limit.
8. A host is never presumed dead during a silence that ends with its own heartbeat or stop on the same release.
9. Nothing in a report with `--to` is dated after TIME.

## Other rules
These are the ones that neither SPEC.md nor README.md gives.

### The log
- Times are kept to the microsecond. Duplicates aren't removed, so a repeated start is a restart.
- A host that starts and stops in the same instant has still had its release.
- A name with a control character is refused.
- A host whose first message is a heartbeat or a stop, within `--silence` of the log's start, didn't join.

### Replacements
- A host that stops and comes back on another release was replaced if it's back within `--window`, and otherwise it left and joined.
- One host's stop and another's start pair up within `--window`. Close pairs go first, and among those, pairs on one release, which are turnover. Turnover is no step of a rollout that's under way, unless the start came first and the host that stops had itself come within `--window`. A pair isn't a replacement if the host that stops only came up on its release after the other's start, or if the fleet moved the other way between its halves.
- A stop and a start that a pool keeps apart (README.md, "A deploy soon after a pool") may each still pair with another. For that rule:
  - A pool comes up against the release that was commonest when its own came into the fleet, and lasts until its own has left.
  - Its size is the hosts that stand beside the old ones, having replaced none of them yet. It counts even if the old hosts stop within `--window` of it. A host that restarts after more than `--window` can be one of its hosts. It's a rolling update, and no pool, if it replaces at least twice as many as it ever has beside them.
  - Hosts on a release that the fleet had before are a pool only if they match the old ones in number, or take the lead as README.md describes.

### Rollouts and their steps
- A new host on a release that the fleet hasn't had within `--window` begins a rollout against the commonest release, as a canary or a blue-green pool does. README.md has the rule for a release that was replaced.
- Trying a release again, after it has been gone for longer than `--window`, is a new rollout. So is replacing a host's release with one from further back than its rollout replaced, even if other hosts still run that one.
- Added hosts count until they match the old ones, or the rollout is rolling. It's rolling once it has replaced a host, unless most of the hosts that got its release within `--window` of that one replaced nobody.
- A host that leaves is withdrawn, which is a step back, only if its rollout isn't rolling and the old hosts are at least as many as that release has, and as any later rollout's has. That goes both for live hosts and for those that are reporting.
- A rollout that begins by replacing a host's release lists that one first. Next come any which that release's last rollout replaced, if they had more running hosts than it just before the instant in which the swap began. Last come the others that had the most, in the order in which they came into the fleet.
- The rule for a rollback under a trial (README.md) applies at each step back, and at the first host of a pool that goes back one release. A withdrawn host goes back to each replaced release that has live hosts. A rollout is still going on, even if another has begun since, unless its own release has no host, the replaced one has left the fleet since its last step, or a later rollout has brought back either side's release. A host in a restart or a swap of up to `--window` counts here.

### Outcomes
- **Completion** is judged on the whole rest of the log, so a host that comes back on the old release takes it away. But once a later rollout brings back either side's release, what that release does is the later rollout's story, and the time together only goes on until a side first has no live host. A host that reports another of the replaced releases still counts: it leaves a complete or unconfirmed rollout superseded, and can be its straggler.
- **Reversal.** A rollback isn't a rollout of its own, but reverses the one that it undoes, however much later it comes. The first of these that applies decides:
  - If the last step goes back, and leaves the release no live host until that's rolled out again or the log ends, the rollout is reversed, whatever else had begun.
  - If a pool goes back one release and takes over, the rollout is reversed even if a later one had begun, so long as that one takes no step forward after the pool comes. A pool goes back one release if the rollout of the commonest release, when its first host joins, replaced the pool's. While hosts are left on the new release, running or silent, the rollout is partly reversed, if the old side still has more running hosts at the log's end or when another rollout takes over.
  - Once the new release is gone, the rollout is reversed if an old one has hosts at any time before another rollout takes over. If it was unfinished, that has to be at least `--window` later.
- **Abandonment.** An unfinished rollout whose release is gone, and that isn't reversed, is abandoned. In a shutdown (README.md), its release may go before its last old host, and a fleet that's empty only for a moment has no live host. If the last old hosts go in one instant, it's enough that one was unreplaced. Either way, a rollout whose last host another replaced is superseded instead, from when the takeover began, and it's enough that one of the hosts that went in its last instant was replaced.
- **Supersession.** A reversed rollout supersedes nothing, whether its hosts went back or just stopped, unless it brought back one of the other's releases, or replaced the last host of one that would otherwise be abandoned.
- **Stragglers** are the hosts left on the old release by an unconfirmed, superseded or paused rollout or one whose old release is back, or on the new one by a partly reversed one. A superseded rollout whose only wave was a trial has none.

### Waves and pauses
- Steps go into waves in the order in which they began, which for a swap is the earlier of its stop and its start. A change of direction begins a wave, so a wave with a slow swap can overlap the next. A first wave that goes back is no trial.
- In JSON, a pause is on the wave that was the last to end before it.
- A rollout had finished, for rule 7, if the replaced releases had no live host for longer than `--window` at a stretch, during a lull or after the last wave. A lull is also no pause if either side has no live host at the moment that it reaches `--pause`, when a host in a restart of up to `--window` still counts for its side.

### With `--dead-after`
- A host dies only if the log reaches that moment, and a report at that very moment is in time. An ignored stop is no report, before the death or after it. A death never pairs with a start as turnover. The host is live again from its next report, however soon that comes, and the death stands.
- `at` lists the hosts that are dead at that moment. `rollouts` counts every death, so a host that died twice counts twice. Each rollout lists the deaths on its release, or on one that it replaced, from its first wave's start to its outcome's date, both inclusive. Hosts are listed by name, and one host's deaths by time.

### With `rollouts --to TIME`
- Every count goes just up to TIME, including messages, hosts, ignored stops, and hosts that go silent or die at TIME. The stretch since the last message before it counts towards silences, pauses and time together.
- If a host that's down at TIME is next back on its release, its stop and another host's start begin a rollout only if the start brings a release that the fleet doesn't have, and isn't a stale host's (rule 3). Otherwise one host joined and one left. The pair can still be a step of a rollout that had begun.
- Later lines are still read, so a bad one is refused (rule 6). The refusal of a TIME before the first message gives the whole log's span.

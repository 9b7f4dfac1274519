# Notes

## Rules that must always hold
1. At every moment, the counts by release plus unknown equal the live hosts.
2. A host is counted under the release that it last reported, and as unknown once that report is stale, until it stops or is presumed dead.
3. Restarting on the same release never begins a rollout.
4. Adding hosts on a release that's already running never begins a rollout, unless they take the place of hosts on another. README.md gives this rule's limit.
5. A rollout isn't complete while any host still reports the release it replaced, until a later rollout brings that release back.
6. A line that can't be read is never skipped: the command names it, and gives no answer.
7. A rollout that had finished is never shown as pausing or paused before its rollback. README.md gives this rule's limit.
8. A host is never presumed dead during a silence that ends with its own heartbeat or stop on the same release.
9. Nothing in a report with `--to` is dated after TIME.

## Other rules
- An unknown host is a live one that has gone silent.
- A rollback isn't a rollout of its own. It reverses the rollout that it undoes, however much later it comes.
- Times are kept to the microsecond. Messages with the same time keep the order in which they were read. Duplicates aren't removed, so a repeated start is a restart.
- A host that starts and stops in the same instant has still had its release.
- A name with a control character is refused.
- Time ends at the last message, or for `rollouts` at `--to` if that's sooner. That's what the log's end means here.
- A host whose first message is a heartbeat or a stop, within `--silence` of the log's start, didn't join. README.md says when that shows, for rule 4, that its release was running from the start.
- A stop of a release that the host isn't on is ignored, and `rollouts` says how many were. It's usually the old process ending late.
- A host that stops and comes back on another release was replaced if it's back within `--window`, and otherwise it left and joined.
- One host's stop and another's start pair up within `--window`. Close pairs go first, and among those, pairs on one release, which are turnover. Turnover is no step of a rollout that's under way, unless the start came first and the host that stops had itself come within `--window`. A pair isn't a replacement if the host that stops only came up on its release after the other's start, or if the fleet moved the other way between its halves.
- Once a pool that's larger than a trial has come up against a release, that release's stop doesn't pair with another host's start on a third release if, when both have happened, the pool's release has more running hosts than the stopped one. Each may still pair with another. For this rule:
  - A pool comes up against the release that was commonest when its own came into the fleet, and lasts until its own has left.
  - Its size is the hosts that stand beside the old ones, having replaced none of them yet. It counts even if the old hosts stop within `--window` of it. A host that restarts after more than `--window` can be one. It's a rolling update, and no pool, if it replaces at least twice as many as it ever has beside them.
  - Hosts on a release that the fleet had before are a pool only if they match the old ones in number, or take the lead as README.md describes.
- A new host on a release that the fleet hasn't had within `--window` begins a rollout against the commonest release, as a canary or a blue-green pool does. Added hosts count until they match the old ones, or the rollout is rolling. It's rolling once it has replaced a host, unless most of the hosts that got its release within `--window` of that one replaced nobody. README.md has the rule for a release that was replaced. There, a pool goes back just one release if the rollout of the commonest release, when its first host joins, replaced the pool's. If it takes over, it reverses that rollout even if a later one had begun, so long as that one takes no step forward after the pool comes. While hosts are left on the new release, running or silent, the rollout is partly reversed, if the old side still has more running hosts at the log's end or when another rollout takes over.
- A rollout that begins by replacing a host's release can replace others too, by their running hosts just before the instant in which the swap began. After the host's release it lists any which that release's last rollout replaced, if it had more than the host's release. Then it lists any other that had the most, alone or tied, in the order in which they came into the fleet.
- When hosts go back on a rollout, any rollout that's still going on against its release also replaces the release that they go back to. That happens at each step back, and at the first host of a pool that goes back one release. A withdrawn host goes back to each replaced release that has live hosts. A rollout is still going on, even if another has begun since, unless its own release has no host, the replaced one has left the fleet since its last step, or a later rollout has brought back either side's release. A host in a restart or a swap of up to `--window` counts here.
- A host that leaves is withdrawn, which is a step back, only if its rollout isn't rolling and the old hosts are at least as many as that release has, and as any later rollout's has. That goes both for live hosts and for those that are reporting.
- Trying a release again, after it has been gone for longer than `--window`, is a new rollout. So is replacing a host's release with one from further back than its rollout replaced, even if other hosts still run that one.
- Completion is judged on the whole rest of the log, so a host that comes back on the old release takes it away. But once a later rollout brings back either side's release, what that release does is the later rollout's story. A host that reports another of the replaced releases still counts: it leaves a complete or unconfirmed rollout superseded, and can be its straggler.
- Once a later rollout brings back either side's release, the time together only goes on until a side first has no live host.
- A rollout whose last step goes back, and leaves its release no live host until that's rolled out again or the log ends, is reversed, whatever else had begun.
- Otherwise, once the new release is gone, the rollout is reversed if an old one has hosts at any time before another rollout takes over. If it was unfinished, that has to be at least `--window` later, or else it's abandoned.
- A rollout that would be complete or unconfirmed is abandoned if its last old host stops or is presumed dead, unreplaced, and within `--window` of that its own release goes for good and the fleet is left with no live host, however briefly. It's dated from its release's going, which may come first. If the last old hosts go in one instant, it's enough that one was unreplaced.
- A reversed rollout supersedes nothing, whether its hosts went back or just stopped, unless it brought back one of the other's releases, or replaced the last host of one that would otherwise be abandoned. That one is superseded, from when the takeover began, and it's enough that one of the hosts that went in its last instant was replaced.
- Steps go into waves in the order in which they began, which for a swap is the earlier of its stop and its start. A change of direction begins a wave, so a wave with a slow swap can overlap the next. A first wave that goes back is no trial.
- A pause overlaps no wave. In JSON it's on the wave that was the last to end before it.
- A lull between waves is no pause if, during it, the replaced releases had no live host for longer than `--window` at a stretch. That's what rule 7 means by finished, there and after the last wave. Nor is it one if either side has no live host at the moment that it reaches `--pause`, when a host in a restart of up to `--window` still counts for its side.
- Stragglers are the hosts left on the old release by an unconfirmed, superseded or paused rollout or one whose old release is back, or on the new one by a partly reversed one. A superseded rollout whose only wave was a trial has none.

## With `--dead-after`
- It must be longer than `--silence`. Without it nobody is presumed dead, and JSON has no fields for that.
- A live host is presumed dead from the moment when it has passed since the host's last report, if the log reaches that moment and rule 8 allows. A report at that very moment is in time. An ignored stop is no report, before the death or after it.
- A dead host isn't live. Counts, outcomes, pauses, stragglers and time together treat it as having stopped at that moment, and so does the question of whether its release was running.
- A death is never a step, never pairs with a start as a replacement or as turnover, and isn't counted among the hosts that left.
- A dead host is live again from its next report, and the death stands. A start on the same release is a restart. On another release it has joined, however soon, and that start can pair with another host's stop, like any join.
- `at` lists the hosts that are dead at that moment. `rollouts` counts every death, so a host that died twice counts twice. Each rollout lists the deaths on its release, or on one that it replaced, from its first wave's start to its outcome's date, both inclusive. Hosts are listed by name, and one host's deaths by time.

## With `rollouts --to TIME`
- Messages at TIME count, and so do hosts that go silent or are presumed dead at TIME. The stretch since the last message before it counts towards silences, pauses and time together.
- Every count goes only up to TIME, including messages, hosts, ignored stops and deaths.
- A host that has stopped and isn't back by TIME has left. Its stop can pair with another host's start, like any other.
- Later lines are still read, so a bad one is refused (rule 6). Later messages count in just three ways:
  - Rule 3: if that host is next back on its release, the pair begins a rollout only if the start brings a release that the fleet doesn't have, and isn't a stale host's. Otherwise one host joined and one left. The pair can still be a step of a rollout that had begun.
  - Rule 4: a first report in the log's first minutes still shows that its release was already running.
  - Rule 8: a host whose silence ends with its own heartbeat or stop on the same release isn't presumed dead, just as in `at`.
- A TIME before the first message is refused as in `timeline`, with the whole log's span.

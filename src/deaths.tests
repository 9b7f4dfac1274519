// Checks what a presumed death does to rollouts.
import ./analysis { Analysis, Routine }
import ./limits { Limits }
import ./plain_log
import ./report { Report }
import ./samples { journal_of, minutes_of }
import ./stories { outcomes_in }

// Hosts a, b and c are on v1 when the log begins. A host is silent after 60 minutes, and may be
// dead after 100.
fn with_deaths(script: Str) -> Analysis {
  stories.analysis_of("0 a,b,c heartbeat v1; {script}", Limits { silence: 60m, dead_after: 100m })
}

fn steps_of(script: Str) -> List<Text> {
  with_deaths(script).accounts[0].rollout.steps.map(step => "{minutes_of(step.at)} {step.action}")
}

test "a rollout is complete from its last old host's death" {
  expect outcomes_in(with_deaths("10 a,b start v2; 99 a,b heartbeat v2")) == ["unconfirmed 60"]
  expect outcomes_in(with_deaths("10 a,b start v2; 100 a,b heartbeat v2")) == ["complete 100"]
}

test "an old host that lived on keeps a rollout from being complete" {
  script = "10 a,b start v2; 200 a,b heartbeat v2"
  expect outcomes_in(with_deaths("{script}; 200 c heartbeat v1")) == ["paused 10"]
  expect outcomes_in(with_deaths("{script}; 200 c stop v1")) == ["complete 200"]
}

test "a dead host's restart takes completion away" {
  script = "10 a,b start v2; 200 a,b heartbeat v2; 200 c heartbeat v1"
  expect outcomes_in(with_deaths("{script}; 115 c start v1")) == ["paused 10"]
  expect outcomes_in(with_deaths("{script}; 116 c start v1")) == ["old_release_back 116"]
  expect with_deaths("{script}; 116 c start v1").routine
    == Routine { restarts: 1, joined: 0, left: 0 }
}

test "a trial whose only host dies is reversed, with no step back" {
  script = "10 d start v2; 200 a,b,c heartbeat v1"
  expect outcomes_in(with_deaths(script)) == ["reversed 110"]
  expect steps_of(script) == ["10 added"]
  expect with_deaths(script).routine == Routine { restarts: 0, joined: 0, left: 0 }
}

test "a host that comes up as a canary dies is added, and is no turnover" {
  script = "10 d start v2; 111 e start v2; 200 a,b,c heartbeat v1"
  expect steps_of(script) == ["10 added", "111 added"]
}

test "a rollout isn't pausing once its old hosts are dead" {
  script = "10 a,b start v2; 200 a start v1; 200 b heartbeat v2"
  expect with_deaths("{script}; 105 a heartbeat v2").accounts[0].waves.map(wave => wave.pause)
    == [none, none]
}

test "a dead host straggles only if the next rollout took over before it died" {
  script = "10 a,b start v2; 90 a,b heartbeat v2; 200 a,b heartbeat v3"
  expect with_deaths("{script}; 101 a,b start v3").accounts[0].stragglers.is_empty()
  expect with_deaths("{script}; 99 a,b start v3").accounts[0].stragglers
      .map(named => named.stay.until)
    == [samples.minute(100)]
}

// The hosts whose deaths the first rollout lists.
fn listed_of(script: Str) -> List<Text> {
  journal = journal_of("0 a,b,c heartbeat v1; {script}")
  listed = Report.of(journal, with_deaths(script)).rollouts[0].presumed_dead_hosts
  (listed else panic("deaths were looked for")).map(dead => dead.host)
}

test "a rollout lists a death from its first wave's start, though that's before its first step" {
  rest = "50 a,b heartbeat v1; 110 a,b start v2"
  expect listed_of("100 a stop v1; {rest}") == ["c"]
  expect listed_of("101 a stop v1; {rest}").is_empty()
}

test "a rollout lists no death after its outcome's date, or on another release" {
  expect listed_of("0 d heartbeat v0; 10 a,b start v2; 200 b heartbeat v2") == ["c"]
}

test "the report shows the deaths that the log's own lines give" (lines: List<samples.Line>) {
  journal = journal_of(samples.continued(each(samples.openings), lines.first_items(20)))
  wait = each(6m, 20m)
  dying = plain_log.dying_words(journal, wait).map(said => DeadHost {
    host: journal.host_name(said.host),
    last_release: journal.release_name(said.release),
    last_report: Timestamp.of(said.at),
  })

  report = Report.of(journal, analysis.analyze(journal, Limits { dead_after: wait }))
  expect report.presumed_dead == dying.size
  for rollout in report.rollouts {
    expected = dying.filter(dead => {
      died_at = dead.last_report.moment() + wait
      (dead.last_release == rollout.release or rollout.replaces.has(dead.last_release))
        and rollout.waves[0].began.moment() <= died_at <= rollout.outcome_since.moment()
    })

    expect rollout.presumed_dead_hosts == expected.sorted_by(dead => dead.host[..])
  }
}

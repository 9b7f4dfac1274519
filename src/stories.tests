// Short ways to run a script through the whole analysis, and to read what it tells.
import ./analysis { Account, Analysis }
import ./limits { Limits }
import ./samples { journal_of, minutes_of }

// Most scripts have few heartbeats, so hosts are allowed a long silence.
pub const patient = Limits { silence: 24h }

pub fn analysis_of(script: Str, limits: Limits = patient) -> Analysis {
  analysis.analyze(journal_of(script), limits)
}

pub fn accounts_of(script: Str, limits: Limits = patient) -> List<Account> {
  analysis_of(script, limits).accounts
}

// Each rollout's outcome, and the minute that it's dated from.
pub fn outcomes_in(found: Analysis) -> List<Text> {
  found.accounts.map(each => "{each.verdict.outcome} {minutes_of(each.verdict.since)}")
}

// Hosts a, b and c are on v1 when the log begins.
pub fn outcomes_of(script: Str, silence: Duration = 24h) -> List<Text> {
  outcomes_in(analysis_of("0 a,b,c start v1; {script}", Limits { silence }))
}

// The first rollout's stragglers, in the same fleet.
pub fn stragglers_of(script: Str, silence: Duration = 24h) -> List<Text> {
  journal = journal_of("0 a,b,c start v1; {script}")
  analysis.analyze(journal, Limits { silence }).accounts[0].stragglers.map(straggler => {
    var text = "{journal.host_name(straggler.stay.host)} {journal.release_name(straggler.release)}"
    if straggler.stay.silent_since is some(since) { text.add(" silent {minutes_of(since)}") }
    if straggler.stay.until is some(until) { text.add(" until {minutes_of(until)}") }
    text
  })
}

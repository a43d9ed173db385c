// The route by which a maintainer revokes a builder. Its token may have been stolen, so its pending
// uploads mustn't go on to confirm a file. Its late ones may be copies, so they go too.
//
// It may have more uploads than one change can withdraw, so a revocation has three parts:
// 1. `begin` refuses the token, and saves that every target has still to be gone through.
// 2. `finish` goes through the targets in batches. After a crash, it runs in the background.
// 3. Meanwhile, an upload can get to a target before the batches do. It calls `clear_target`, so
//    that it can't make an agreement with a revoked builder's vote.
import error
import tasks
import server/http { Request, Response }
import server/rules
import server/verbs { Verbs }
import ./access { Maintainer, Uploader }
import ./agreement { Tally, Vote }
import ./names { Name }
import ./state { database, BuildKey, FileKey, State, Target }

pub fn add_routes(edit router: http.Router<Text>) {
  // Having a time limit makes `cpu` apply to each batch, and not to them all.
  router.with(http.Options { cpu: 30s, time_limit: 24h }, group => {
    group.write("DELETE /builders/:name", revoke)
  })

  router.background(() => {
    while tasks.sleep(10s) is :woke {
      for name in database.state().withdrawals.all().keys() { finish(name) }
    }
  })
}

fn revoke(caller: Maintainer, request: Request, name: Name) -> Response {
  response = database.write(request, caller, (state, tx) => {
    access.require_maintainer(tx)
    tx.allow_when_full()
    begin(edit state, name)
    http.empty(204)
  })

  finish(name)
  response
}

// ## 1. Refusing the token

// Targets are gone through in the order of their keys, and empty texts sort before all others.
const before_every_target: Target = ("", "")

// The builder's row stays, so that the name on an old upload can't come to mean someone else.
fn begin(edit state: State, name: Str) {
  claim succeeds == ((old state).builders.row(name) is not none)
  claim if succeeds {
    state.is_revoked(name) and every target: Target { awaits_withdrawal(state, name, target) }
  }

  if not state.builders.update(name, builder => { builder.token_hash = none }) {
    fail error.not_found()
  }

  state.withdrawals.put(name, before_every_target)
}

spec fn awaits_withdrawal(state: State, builder: Str, target: Target) -> Bool {
  state.withdrawals.row(builder) is some(start) and start <= target
}

// ## 2. Withdrawing its uploads

// Other writes wait for a batch, and it has to fit when memory is short.
const bytes_per_batch = 1 << 20

fn finish(name: Str) {
  while database.state().withdrawals.has(name) {
    database.change(rules.no_caller(), (state, tx) => {
      tx.allow_when_full()
      withdraw_batch(edit state, name, bytes_per_batch)
    })
  }
}

// Withdraws a revoked builder's uploads from the next tallies, which take about `batch_bytes`.
fn withdraw_batch(edit state: State, builder: Str, batch_bytes: Size) {
  // No target is passed over, and no other is touched.
  claim every target: Target {
    if awaits_withdrawal(old state, builder, target)
        and not awaits_withdrawal(state, builder, target) {
      has_withdrawn(state, builder, target, old state)
    } else {
      state.tallies.row(target) == (old state).tallies.row(target)
    }
  }

  start = state.withdrawals.get(builder) else return
  if not state.is_revoked(builder) { panic("only a revocation begins a withdrawal") }
  end = end_of_batch(state, start, batch_bytes)
  withdraw_between(edit state, builder, start, end)
  if end is some(next) {
    state.withdrawals.put(builder, next)
  } else {
    state.withdrawals.remove(builder)
  }
}

// Returns the next batch's first target, if there is one. A batch has at least one tally.
fn end_of_batch(state: State, start: Target, batch_bytes: Size) -> Target? {
  var bytes = 0
  for row in state.tallies.all().from(start) {
    if bytes > batch_bytes { return row.key() }
    bytes += rough_size(row.value())
  }

  none
}

// A change writes the whole of a tally. The kilobyte is for the other rows that go with a vote.
fn rough_size(tally: Tally) -> Int {
  ruling = tally.settlement.map(it => it.reason.size + it.rejected.sum(file => file.size)) else 0
  1_024 + ruling + tally.votes.sum(it => it.builder.size + it.organization.size + it.file.size)
}

// Withdraws each of a builder's uploads that's late, or whose file hasn't reached agreement, for
// the targets from `start` up to `end`.
fn withdraw_between(edit state: State, builder: Str, start: Target, end: Target?) {
  claim every target: Target {
    if start <= target and not (end is some(next) and next <= target) {
      has_withdrawn(state, builder, target, old state)
    } else {
      state.tallies.row(target) == (old state).tallies.row(target)
    }
  }

  claim every target: Target {
    if (old state).tallies.row(target) is some(earlier)
        and state.tallies.row(target) is some(tally) {
      tally.status() == earlier.status()
    }
  } by {
    if (old state).tallies.row(target) is some(earlier)
        and state.tallies.row(target) is some(tally) {
      agreement.status_stays(earlier, tally)
    }
  }

  claim every target: Target {
    if (old state).tallies.row(target) is some(earlier)
        and state.tallies.row(target) is some(tally) {
      every file: Text {
        if tally.is_agreed(file) { earlier.is_agreed(file) }
      }
    }
  }

  claim if (old state).is_whole() { state.is_whole() }
  claim every key: FileKey {
    state.candidates.row(key) is none
      or state.candidates.row(key) == (old state).candidates.row(key)
  }

  claim state.has_noted_offers_of(old state)
  claim keeps_other_builds(state, old state) and keeps_lateness(state, old state)

  targets = state.tallies.all().from(start).before(end).keys()
  for done, target in targets {
    invariant identical(state.ended_offers, old state.ended_offers)
    invariant every other: Target {
      (state.tallies.row(other) is none) == ((old state).tallies.row(other) is none)
    }

    invariant every other: Target {
      targets.has(other) or state.tallies.row(other) == (old state).tallies.row(other)
    }

    invariant if (old state).is_whole() { state.is_whole() }
    invariant keeps_other_builds(state, old state) and keeps_lateness(state, old state)
    invariant every at in done..targets.size {
      state.tallies.row(targets[at]) == (old state).tallies.row(targets[at])
    }

    invariant every at in 0..done { has_withdrawn(state, builder, targets[at], old state) }

    var tally = state.tallies.get(target) else panic("its key was just listed")
    votes_before = tally.votes.size
    tally.withdraw(builder)
    if tally.votes.size < votes_before { state.save_tally(target, tally) }
  }
}

// The tally is as it was, except that just this builder's vote is gone, if it made no agreement.
spec fn has_withdrawn(state: State, builder: Str, target: Target, before: State) -> Bool {
  match (before.tallies.row(target), state.tallies.row(target)) {
    (some(earlier), some(tally)) => tally.required == earlier.required
      and tally.settlement == earlier.settlement
      and (every vote in tally.votes { earlier.votes.has(vote) })
      and every vote in earlier.votes {
        tally.votes.has(vote) == (vote.builder != builder or earlier.made_agreement(vote))
      }
    (was, now) => was is none and now is none
  }
}

// No build is added or edited, and one goes only if it no longer has a vote.
spec fn keeps_other_builds(state: State, before: State) -> Bool {
  every key: BuildKey {
    identical(state.builds.row(key), before.builds.row(key))
      or (state.builds.row(key) is none and not state.has_vote_by(key))
  }
}

spec fn keeps_lateness(state: State, before: State) -> Bool {
  every target: Target {
    if before.tallies.row(target) is some(earlier) and state.tallies.row(target) is some(tally) {
      tally.keeps_lateness_of(earlier)
    }
  }
}

// ## 3. Uploads that get there first

// No revoked builder has a vote here that could still help to make an agreement.
pub fn is_clear(state: State, target: Target) -> Bool { pending_vote(state, target) is none }

pub fn clear_target(caller: Uploader, target: Target) {
  while not is_clear(database.state(), target) {
    database.change(caller.by, (state, _) => withdraw_pending_vote(edit state, target))
  }
}

// Finds a revoked builder's vote whose file hasn't reached agreement.
fn pending_vote(state: State, target: Target) -> Vote? {
  tally = try state.tallies.get(target)
  tally.votes.first_where(vote => state.is_revoked(vote.builder) and not tally.is_agreed(vote.file))
}

fn withdraw_pending_vote(edit state: State, target: Target) {
  vote = pending_vote(state, target) else return
  var tally = state.tallies.get(target) else panic("it has that vote")
  tally.withdraw(vote.builder)
  state.save_tally(target, tally)
}

// These tests break each rule in `State.rules` on purpose. The routes never do, so nothing else
// would notice if a rule were weakened or removed.
import ./agreement { Settlement, Vote }

fn sample() -> State {
  var state = State {}
  for name in ["a", "b", "c"] { register(edit state, "{name}1", name) }
  set_token(edit state, "revoked", none)
  declare(edit state, "1.0", "commit 4f2a")
  for name in ["a", "b"] {
    cast(edit state, "{name}1", name, "x")
    cast(edit state, "{name}2", name, "y")
  }

  register(edit state, "a3", "a")
  cast(edit state, "a3", "a", "x")  // This one is late.
  cast(edit state, "e1", "e", "z")
  cast(edit state, "revoked", "a", "w")
  add_candidate(edit state, "x", "x")
  for name in ["b2", "a3", "e1"] { describe(edit state, name) }
  state
}

fn declare(edit state: State, version: Str, source: Source) {
  state.releases.put(version, Release { source, declared_at: Moment.epoch() })
}

fn register(edit state: State, name: Str, organization: Name) {
  state.builders.put(name, Builder { organization, token_hash: "hash of {name}" })
}

// Returns the name of the rule that this edit of the sample would break.
fn broken_rule(user_id: Str, role: Int, make_edit: fn(edit State)) -> Text? {
  before = sample()
  var after = copy before, tx = saved_state.fake_tx(user_id, Moment.epoch(), role)
  make_edit(edit after)
  saved_state.run_rules(before, after, edit tx)
  tx.broken_rule.map(rule => "{rule.text()}")
}

fn as_maintainer(make_edit: fn(edit State)) -> Text? {
  broken_rule("mia", maintainer_role, make_edit)
}

fn as_builder(name: Str, make_edit: fn(edit State)) -> Text? {
  broken_rule(builder_id(name), builder_role, make_edit)
}

test "only a maintainer changes the builders" {
  expect as_maintainer(state => register(edit state, "d1", "d")) is none
  expect broken_rule("", 0, state => register(edit state, "d1", "d"))
    == "only a maintainer changes the builders"
}

test "a builder keeps its organization" {
  rule = "a builder keeps its organization"
  expect as_maintainer(state => register(edit state, "a1", "d")) == rule
  expect as_maintainer(state => state.builders.remove("a1")) == rule
}

test "a builder never gets another token" {
  expect as_maintainer(state => set_token(edit state, "a1", none)) is none
  expect as_maintainer(state => set_token(edit state, each("a1", "revoked"), "another"))
    == "a builder never gets another token"
}

fn set_token(edit state: State, name: Str, token_hash: Text?) {
  state.builders.put(name, Builder { organization: "a", token_hash })
}

test "a release stays as a maintainer declared it" {
  rule = "a release stays as a maintainer declared it"
  expect as_maintainer(state => declare(edit state, "2.0", "other")) is none
  expect as_maintainer(state => declare(edit state, "1.0", "other")) == rule
  expect as_builder("a1", state => declare(edit state, "2.0", "other")) == rule
}

test "a platform is declared along with its release" {
  for version in ["1.0", "2.0"] {
    expect as_maintainer(state => state.tallies.put((version, "bsd"), Tally(2)))
      == "a platform is declared along with its release"
  }

  release = Release { source: "other", declared_at: Moment.epoch() }
  expect as_maintainer(state => state.add_release("2.0", release, ["bsd"], 2)) is none
}

fn cast(edit state: State, builder: Str, organization: Str, file: Str) {
  var tally = state.tallies.get(("1.0", "linux")) else Tally(2)
  expect tally.cast(Vote { builder, organization, file })
  state.tallies.put(("1.0", "linux"), tally)
}

test "a builder votes only in its own name" {
  rule = "a builder votes only in its own name"
  expect as_builder("c1", state => cast(edit state, "c1", "c", "x")) is none
  expect as_builder("c1", state => cast(edit state, "c1", "d", "x")) == rule
  expect as_builder("a1", state => cast(edit state, "c1", "c", "x")) == rule
  expect as_maintainer(state => cast(edit state, "c1", "c", "x")) == rule
}

test "a builder withdraws only its own vote, or a revoked builder's" {
  expect as_builder("e1", state => withdraw(edit state, "e1")) is none
  expect as_maintainer(state => withdraw(edit state, "e1")) is none
  expect as_builder("a1", state => withdraw(edit state, "revoked")) is none
  expect as_builder("a1", state => withdraw(edit state, "e1"))
    == "a builder withdraws only its own vote, or a revoked builder's"
}

fn withdraw(edit state: State, builder: Str) {
  var tally = state.tallies.get(("1.0", "linux")) else panic("the sample has this tally")
  tally.withdraw(builder)
  state.save_tally(("1.0", "linux"), tally)
}

fn describe(edit state: State, builder: Str, cc: Str = "gcc", after: Duration = 0s) {
  build = Build { environment: Map.of_pairs([("cc", cc)]), uploaded_at: Moment.epoch() + after }
  state.builds.put(("1.0", "linux", builder), build)
}

test "a builder describes only its own build" {
  rule = "a builder describes only its own build"
  expect as_builder("a1", state => describe(edit state, "a1")) is none
  expect as_builder("b1", state => describe(edit state, "a1")) == rule
  expect as_maintainer(state => describe(edit state, "a1")) == rule
}

test "an agreed vote keeps its environment and time" {
  rule = "an agreed vote keeps its environment and time"
  expect as_builder("e1", state => describe(edit state, "e1", "clang", 1s)) is none
  for name in ["b2", "a3"] {
    expect as_builder(name, state => describe(edit state, name, "clang")) == rule
    expect as_builder(name, state => describe(edit state, name, after: 1s)) == rule
    expect as_maintainer(state => state.builds.remove(("1.0", "linux", name))) == rule
  }
}

fn add_candidate(edit state: State, key: Str, sha256: Str, size: Size = 1) {
  file = File { id: key, size, sha256 }
  state.candidates.put(("1.0", "linux", key), Candidate { file, first_builder: "a1" })
}

test "a candidate's bytes never change" {
  rule = "a candidate's bytes never change"
  expect as_builder("a1", state => add_candidate(edit state, "y", "y")) is none
  expect as_builder("a1", state => add_candidate(edit state, "y", "z")) == rule
  expect as_builder("a1", state => add_candidate(edit state, "x", "x", size: 2)) == rule
}

test "a builder stays within its quota" {
  expect as_builder("a1", state => add_candidate(edit state, "y", "y", (64 << 30) - 1)) is none
  expect as_builder("a1", state => add_candidate(edit state, "y", "y", 64 << 30))
    == "Your quota is used up."
}

test "only a maintainer settles a dispute" {
  expect as_maintainer(settle) is none
  expect as_builder("a1", settle) == "only a maintainer settles a dispute"
}

fn settle(edit state: State) {
  ruling = Settlement {
    chosen: "x",
    rejected: ["y"],
    reason: "",
    maintainer: "mia",
    at: Moment.epoch(),
  }

  expect state.tallies.update(("1.0", "linux"), tally => { expect tally.settle(ruling) })
}

test "agreement lasts as long as its release" {
  rule = "agreement lasts as long as its release"
  expect as_maintainer(state => state.tallies.put(("1.0", "linux"), Tally(2))) == rule
  expect as_maintainer(state => state.tallies.remove(("1.0", "linux"))) == rule
  expect as_maintainer(delete_release) is none
}

test "not even revoking a builder takes a vote that made an agreement" {
  broken = as_maintainer(state => {
    set_token(edit state, "a1", none)
    remove_vote(edit state, "a1")
  })

  expect broken == "agreement lasts as long as its release"
}

test "a late vote stays until its builder is revoked" {
  rule = "agreement lasts as long as its release"
  expect as_builder("a3", state => withdraw(edit state, "a3")) == rule
  expect as_maintainer(state => withdraw(edit state, "a3")) == rule
  expect as_maintainer(state => revoke(edit state, "a3")) is none
}

test "a revoked builder's vote makes no new agreement" {
  expect as_builder("c1", state => cast(edit state, "c1", "c", "z")) is none
  expect as_builder("c1", state => cast(edit state, "c1", "c", "w"))
    == "a revoked builder's vote makes no new agreement"
}

fn revoke(edit state: State, builder: Str) {
  set_token(edit state, builder, none)
  withdraw(edit state, builder)
}

// Replaces the whole tally, since its own methods wouldn't do this.
fn remove_vote(edit state: State, builder: Str) {
  earlier = state.tallies.get(("1.0", "linux")) else panic("the sample has this tally")
  var tally = Tally(2)
  for vote in earlier.votes.filter(vote => vote.builder != builder) { expect tally.cast(vote) }
  state.tallies.put(("1.0", "linux"), tally)
}

fn delete_release(edit state: State) {
  state.releases.remove("1.0")
  state.tallies.remove(("1.0", "linux"))
}

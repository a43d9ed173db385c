// Counts agreement among the builders of one release on one platform, and decides what may be
// downloaded. Here a file is only a name, which stands for one exact sequence of bytes.
part agreement_lemmas

import server/store

// How many organizations have to agree. One alone would be agreeing with nobody.
pub type Required = Int where 2 <= it

// A builder's word that it got this file.
pub data Vote { builder: Text, organization: Text, file: Text }

// A maintainer's choice among the files that had reached agreement.
pub data Settlement {
  chosen: Text,
  rejected: List<Text>,
  reason: Text,
  maintainer: Text,
  at: Moment,
}

fn Settlement.covers(self, file: Str) -> Bool { file == @chosen or @rejected.has(file) }

pub type Status = pending | confirmed(Text) | disputed

pub type Tally {
  pub readonly required: Required,
  // These are in the order that they were cast, which is what tells the late ones from the others.
  pub readonly votes: List<Vote> = [],
  pub readonly settlement: Settlement? = none,
}
  // A builder has one vote.
  // allow(slow-guard): there are only as many votes as the builders that maintainers register
  claim every i in 0..@votes.size {
    every j in 0..i { @votes[i].builder != @votes[j].builder }
  }
  // Not even a maintainer can choose a file that hasn't reached agreement.
  claim if @settlement is some(ruling) { organizations_in(@votes, ruling.chosen).size >= @required }
  // Agreement can't be taken back, so no builder can end a dispute or swap a confirmed file.
  claim every method {
    @required == old @required and every vote in old @votes {
      if (old self).made_agreement(vote) { @votes.has(vote) }
    }
  }
  // A vote never becomes late, or stops being late.
  claim every method { @keeps_lateness_of(old self) }

pub Tally is store.Row

pub fn Tally.new(required: Required) -> Tally { Tally { required } }

// The organizations that vouch for a file.
pub fn Tally.organizations(self, file: Str) -> List<Text> { organizations_in(@votes, file) }

fn organizations_in(votes: [Vote], file: Str) -> List<Text> {
  claim result == joined(votes, file)
  claim result.all_distinct(name => name)
  claim every name in result {
    any vote in votes { vote.file == file and vote.organization == name }
  }

  claim every vote in votes {
    if vote.file == file { result.has(vote.organization) }
  }

  var names = List<Text>()
  for vote in votes {
    if vote.file == file { names.push_unique(vote.organization) }
  }

  names
}

// A file's organizations, in the order that they joined.
spec fn joined(votes: [Vote], file: Str) -> [Text] {
  last = votes.last() else return []
  earlier = joined(votes[..votes.size - 1], file)
  if last.file == file and not earlier.has(last.organization) {
    earlier + [last.organization]
  } else {
    earlier
  }
}

pub fn Tally.is_agreed(self, file: Str) -> Bool {
  // No organization can get a file through by itself.
  claim if result {
    any a in @votes {
      any b in @votes {
        a.file == file and b.file == file and a.organization != b.organization
      }
    }
  }

  @organizations(file).size >= @required
}

// The votes for a file that were cast after it had reached agreement.
pub fn Tally.late_votes(self, file: Str) -> List<Vote> {
  claim every vote in result { vote.file == file and @votes.has(vote) }
  claim every at in 0..@votes.size {
    result.has(@votes[at]) == (@votes[at].file == file and at >= @late_from(file))
  }

  @votes[@late_from(file)..].filter(vote => vote.file == file)
}

pub fn Tally.is_late(self, vote: Vote) -> Bool { @late_votes(vote.file).has(vote) }

// This is one of the votes by which its file reached agreement.
pub fn Tally.made_agreement(self, vote: Vote) -> Bool {
  @votes.has(vote) and not @is_late(vote) and @is_agreed(vote.file)
}

// The position after the vote that completed a file's agreement, or the end if none has.
fn Tally.late_from(self, file: Str) -> Int {
  claim 0 <= result <= @votes.size
  claim every at in 0..result { organizations_in(@votes[..at], file).size < @required }
  claim organizations_in(@votes[..result], file).size <= @required
  claim result == @votes.size or organizations_in(@votes[..result], file).size == @required

  var names = List<Text>()
  for at, vote in @votes {
    invariant names == joined(@votes[..at], file) and names.size <= @required

    if names.size == @required { return at }
    if vote.file == file { names.push_unique(vote.organization) }
  }

  @votes.size
}

// The organizations whose votes for a file are all late.
pub fn Tally.late_organizations(self, file: Str) -> List<Text> {
  claim every name: Text {
    result.has(name)
      == (@organizations(file).has(name) and every vote in @votes {
        if vote.file == file and vote.organization == name { @is_late(vote) }
      })
  }

  // So an agreed file has exactly the required number that aren't late, and they're listed first.
  claim @organizations(file) == @organizations(file).first_items(@required) + result

  on_time = organizations_in(@votes[..@late_from(file)], file)
  proof joining_keeps_order(@votes, @late_from(file), file)
  spec others = @organizations(file)[on_time.size..]
  prove @organizations(file) == on_time + others
  proof filter_join(on_time, others, name => not on_time.has(name))
  proof filter_none(on_time, name => not on_time.has(name))
  proof filter_all(others, name => not on_time.has(name))
  @organizations(file).filter(name => not on_time.has(name))
}

// The files that have a vote.
pub fn Tally.files(self) -> List<Text> { Set.of(@votes.map(vote => copy vote.file)).keys() }

fn Tally.agreed_files(self) -> List<Text> {
  claim result.all_distinct(file => file)
  claim every file in result {
    @is_agreed(file) and any vote in @votes { vote.file == file }
  }

  claim every vote in @votes {
    if @is_agreed(vote.file) { result.has(vote.file) }
  }

  @files().filter(file => @is_agreed(file))
}

// The file has reached agreement, and a maintainer has chosen it over every other that has.
pub spec fn Tally.may_offer(self, file: Str) -> Bool {
  organizations_in(@votes, file).size >= @required and every vote in @votes {
    if vote.file != file and @is_agreed(vote.file) {
      @settlement is some(ruling) and ruling.chosen == file and ruling.rejected.has(vote.file)
    }
  }
}

pub fn Tally.status(self) -> Status {
  claim (result is :pending) == every vote in @votes { not @is_agreed(vote.file) }

  claim if result is :confirmed(file) { @may_offer(file) }
  claim every file: Text {
    if @may_offer(file) { result == :confirmed(file) }
  }

  claim if result is :disputed {
    any a in @votes {
      any b in @votes {
        a.file != b.file and @is_agreed(a.file) and @is_agreed(b.file)
      }
    }
  }

  claim if result is :disputed and @settlement is some(ruling) {
    any vote in @votes { @is_agreed(vote.file) and not ruling.covers(vote.file) }
  }

  agreed = @agreed_files()
  if @settlement is some(ruling) and agreed.all(file => ruling.covers(file)) {
    return :confirmed(ruling.chosen)
  }

  match agreed {
    [] => :pending
    [only] => :confirmed(only)
    else => {
      prove agreed[0] != agreed[1] and @is_agreed(agreed[0]) and @is_agreed(agreed[1])
      :disputed
    }
  }
}

pub spec fn Tally.accepts(self, vote: Vote) -> Bool {
  @votes.has(vote) or not @is_bound(vote.builder)
}

// Records a vote in place of its builder's last one. Returns false, and changes nothing, if that
// one was for another file, which has reached agreement.
pub fn Tally.cast(edit self, vote: Vote) -> Bool {
  claim result == @votes.has(vote)
  claim result == (old self).accepts(vote)
  claim every other in old @votes { other.builder == vote.builder or @votes.has(other) }
  claim every other in @votes { other == vote or (old @votes).has(other) }
  claim every other in old @votes { @votes.has(other) or not (old self).is_agreed(other.file) }
  claim @keeps_outcome_of(old self)
  claim if result and not (old @votes).has(vote) {
    @is_late(vote) == (old self).is_agreed(vote.file)
  }

  if @votes.has(vote) { return true }
  if @is_bound(vote.builder) { return false }
  @votes.retain(other => other.builder != vote.builder)
  @votes.push(vote)
  if @settlement is some(ruling) {
    proof support_lasts(old @votes, @votes, ruling.chosen)
  }

  proof outcome_lasts(old self, self)
  proof lateness_after_cast(old self, self, vote)
  true
}

// Removes a builder's vote, unless it made an agreement.
pub fn Tally.withdraw(edit self, builder: Str) {
  claim every vote in @votes { (old @votes).has(vote) }
  claim every vote in old @votes {
    @votes.has(vote) == (vote.builder != builder or (old self).made_agreement(vote))
  }

  claim @status() == (old self).status()
  claim every file: Text {
    if @is_agreed(file) { (old self).is_agreed(file) }
  }

  if @votes.any(vote => vote.builder == builder and @made_agreement(vote)) { return }
  @votes.retain(vote => vote.builder != builder)
  if @settlement is some(ruling) {
    proof support_lasts((old @votes)[..(old self).late_from(ruling.chosen)], @votes, ruling.chosen)
  }

  proof status_stays(old self, self)
  proof lateness_lasts(old self, self, builder)
}

// The builder's vote is for a file that has reached agreement.
pub fn Tally.is_bound(self, builder: Str) -> Bool {
  @votes.any(vote => vote.builder == builder and @is_agreed(vote.file))
}

// Only a maintainer ends a dispute, or puts another file in a confirmed one's place.
spec fn Tally.keeps_outcome_of(self, before: Tally) -> Bool {
  before.status() is :pending or @status() is :disputed or @status() == before.status()
}

pub spec fn Tally.keeps_lateness_of(self, before: Tally) -> Bool {
  every vote in @votes {
    if before.votes.has(vote) { @is_late(vote) == before.is_late(vote) }
  }
}

// This chooses one of several agreed files, and rejects just the others.
pub spec fn Tally.may_settle(self, chosen: Str, rejected: [Text]) -> Bool {
  @is_agreed(chosen)
    and rejected.size > 0
    and (every file in rejected { file != chosen and @is_agreed(file) })
    and every vote in @votes {
      if vote.file != chosen and @is_agreed(vote.file) { rejected.has(vote.file) }
    }
}

// Records a settlement in place of any earlier one, or else returns false and changes nothing.
pub fn Tally.settle(edit self, ruling: Settlement) -> Bool {
  claim result == (old self).may_settle(ruling.chosen, ruling.rejected)
  claim @votes == old @votes
  claim if result { @settlement == ruling } else { @settlement == old @settlement }
  claim if result { @status() == :confirmed(ruling.chosen) }

  agreed = @agreed_files()
  fits = agreed.size >= 2
    and agreed.has(ruling.chosen)
    and agreed.all(file => ruling.covers(file))
    and ruling.rejected.all(file => file != ruling.chosen and agreed.has(file))

  prove if fits {
    ruling.rejected.has(agreed[0]) or ruling.rejected.has(agreed[1])
  }

  if fits { @settlement = ruling }
  fits
}

// No dispute can stop downloads for good, and a maintainer may choose any of its files.
pub proof fn every_dispute_can_be_settled(tally: Tally, chosen: Str) {
  require tally.status() is :disputed and tally.is_agreed(chosen)
  claim tally.may_settle(chosen, tally.agreed_files().filter(file => file != chosen))
}

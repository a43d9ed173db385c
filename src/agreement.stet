// Counts agreement among the builders of one release on one platform, and decides what may be
// downloaded. Here a file is only a name, which stands for one exact sequence of bytes.
import server/store

// How many organizations have to agree. One alone would be agreeing with nobody.
pub type Required = Int where 2 <= it

// A builder's word that it got this file.
pub data Vote { builder: Text, organization: Text, file: Text }

pub type Status = pending | confirmed(Text) | disputed

pub type Tally { pub readonly required: Required, pub readonly votes: List<Vote> = [] }
  // A builder has one vote.
  // allow(slow-guard): there are only as many votes as the builders that maintainers register
  claim every i in 0..@votes.size {
    every j in 0..i { @votes[i].builder != @votes[j].builder }
  }
  // Agreement can't be taken back, so no builder can end a dispute or swap a confirmed file.
  claim every method {
    @required == old @required and every vote in old @votes {
      if (old self).is_agreed(vote.file) { @votes.has(vote) }
    }
  }

pub Tally is store.Row

pub fn Tally.new(required: Required) -> Tally { Tally { required } }

// The organizations that vouch for a file.
pub fn Tally.organizations(self, file: Str) -> List<Text> {
  claim result.all_distinct(name => name)
  claim every name in result {
    any vote in @votes { vote.file == file and vote.organization == name }
  }

  claim every vote in @votes {
    if vote.file == file { result.has(vote.organization) }
  }

  Set.of(@votes.filter(vote => vote.file == file).map(vote => copy vote.organization)).keys()
}

pub fn Tally.is_agreed(self, file: Str) -> Bool {
  // No organization can get a file through by itself.
  claim if result {
    any a in @votes {
      any b in @votes {
        a.file == file and b.file == file and a.organization != b.organization
      }
    }
  }

  @organizations(file).size >= @required
}

// The files that have a vote.
pub fn Tally.files(self) -> List<Text> { Set.of(@votes.map(vote => copy vote.file)).keys() }

fn Tally.agreed_files(self) -> List<Text> {
  claim result.all_distinct(file => file)
  claim every file in result {
    @is_agreed(file) and any vote in @votes { vote.file == file }
  }

  claim every vote in @votes {
    if @is_agreed(vote.file) { result.has(vote.file) }
  }

  @files().filter(file => @is_agreed(file))
}

pub fn Tally.status(self) -> Status {
  claim (result is :pending) == every vote in @votes { not @is_agreed(vote.file) }
  claim if result is :confirmed(file) {
    @is_agreed(file) and every vote in @votes { vote.file == file or not @is_agreed(vote.file) }
  }

  claim if result is :disputed {
    any a in @votes {
      any b in @votes {
        a.file != b.file and @is_agreed(a.file) and @is_agreed(b.file)
      }
    }
  }

  match @agreed_files() {
    [] => :pending
    [only] => :confirmed(only)
    else => :disputed
  }
}

// Records a vote in place of its builder's last one. Returns false, and changes nothing, if that
// one was for another file, which has reached agreement.
pub fn Tally.cast(edit self, vote: Vote) -> Bool {
  claim result == @votes.has(vote)
  claim result == ((old @votes).has(vote) or not (old self).is_bound(vote.builder))
  claim every other in old @votes { other.builder == vote.builder or @votes.has(other) }
  claim every other in @votes { other == vote or (old @votes).has(other) }

  if @votes.has(vote) { return true }
  if @is_bound(vote.builder) { return false }
  @votes.retain(other => other.builder != vote.builder)
  @votes.push(vote)
  true
}

// Removes a builder's vote, unless its file has reached agreement.
pub fn Tally.withdraw(edit self, builder: Str) {
  claim every vote in @votes { (old @votes).has(vote) }
  claim every vote in old @votes {
    @votes.has(vote) == (vote.builder != builder or (old self).is_agreed(vote.file))
  }

  if not @is_bound(builder) { @votes.retain(vote => vote.builder != builder) }
}

fn Tally.is_bound(self, builder: Str) -> Bool {
  @votes.any(vote => vote.builder == builder and @is_agreed(vote.file))
}

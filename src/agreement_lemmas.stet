// The lemmas behind the claims in agreement.stet.
part of agreement

proof fn support_lasts(before: [Vote], after: [Vote], file: Str) {
  require every vote in before { vote.file != file or after.has(vote) }
  claim organizations_in(before, file).size <= organizations_in(after, file).size

  pigeonhole(organizations_in(before, file), name => name, organizations_in(after, file))
}

proof fn agreement_lasts(before: Tally, after: Tally, file: Str) {
  require after.required == before.required
  require every vote in before.votes { not before.made_agreement(vote) or after.votes.has(vote) }
  claim if before.is_agreed(file) { after.is_agreed(file) }

  if before.is_agreed(file) {
    support_lasts(before.votes[..before.late_from(file)], after.votes, file)
  }
}

proof fn outcome_lasts(before: Tally, after: Tally) {
  require after.required == before.required and after.settlement == before.settlement
  require every vote in before.votes { not before.made_agreement(vote) or after.votes.has(vote) }
  claim before.status() is :pending
    or after.status() is :disputed
    or after.status() == before.status()

  prove every vote in before.votes {
    if before.is_agreed(vote.file) { after.is_agreed(vote.file) }
  } by {
    agreement_lasts(before, after, vote.file)
  }
}

// A vote is late exactly if the votes before it had already brought its file to agreement.
pub proof fn late_follows_agreement(tally: Tally, at: Int) {
  require 0 <= at < tally.votes.size
  claim tally.is_late(tally.votes[at])
    == (organizations_in(tally.votes[..at], tally.votes[at].file).size >= tally.required)

  file = tally.votes[at].file
  if tally.late_from(file) <= at {
    support_lasts(tally.votes[..tally.late_from(file)], tally.votes[..at], file)
  }
}

proof fn joining_keeps_order(votes: [Vote], count: Int, file: Str) {
  require 0 <= count <= votes.size
  claim joined(votes[..count], file).is_prefix_of(joined(votes, file))

  if count < votes.size { joining_keeps_order(votes[..votes.size - 1], count, file) }
}

pub proof fn status_stays(before: Tally, after: Tally) {
  require after.required == before.required and after.settlement == before.settlement
  require every vote in before.votes { not before.made_agreement(vote) or after.votes.has(vote) }
  require every vote in after.votes { before.votes.has(vote) }
  claim after.status() == before.status()

  prove every file: Text { after.is_agreed(file) == before.is_agreed(file) } by {
    agreement_lasts(before, after, file)
    support_lasts(after.votes, before.votes, file)  // Fewer votes can't make a new agreement.
  }
}

// Taking out a vote that made no agreement doesn't change which of the others are late.
proof fn lateness_lasts(before: Tally, after: Tally, builder: Str) {
  require after.required == before.required
  require every vote in before.votes { vote.builder != builder or not before.made_agreement(vote) }
  require before.votes.filter(vote => vote.builder != builder).is_prefix_of(after.votes)
  claim every vote in before.votes {
    if vote.builder != builder { after.is_late(vote) == before.is_late(vote) }
  }

  prove every at in 0..before.votes.size {
    if before.votes[at].builder != builder {
      after.is_late(before.votes[at]) == before.is_late(before.votes[at])
    }
  } by {
    if before.votes[at].builder != builder {
      file = before.votes[at].file
      ahead = before.votes[..at].filter(vote => vote.builder != builder)
      others_keep_order(before.votes, at, builder)

      // In both tallies, it depends only on the votes that are ahead of this one.
      late_follows_agreement(before, at)
      late_follows_agreement(after, ahead.size)
      support_lasts(after.votes[..ahead.size], before.votes[..at], file)
      if before.is_late(before.votes[at]) {
        support_lasts(before.votes[..at], before.votes, file)
        support_lasts(before.votes[..before.late_from(file)], after.votes[..ahead.size], file)
      }
    }
  }
}

proof fn others_keep_order(votes: [Vote], at: Int, builder: Str) {
  require 0 <= at < votes.size and votes[at].builder != builder
  claim (votes[..at].filter(vote => vote.builder != builder) + [votes[at]]).is_prefix_of(
    votes.filter(vote => vote.builder != builder)
  )

  filter_join(votes[..at + 1], votes[at + 1..], vote => vote.builder != builder)
}

proof fn lateness_after_cast(before: Tally, after: Tally, cast: Vote) {
  require after.required == before.required and not before.is_bound(cast.builder)
  require not before.votes.has(cast)
  require after.votes == before.votes.filter(vote => vote.builder != cast.builder) + [cast]
  claim after.keeps_lateness_of(before) and after.is_late(cast) == before.is_agreed(cast.file)

  lateness_lasts(before, after, cast.builder)
  last = after.votes.size - 1
  late_follows_agreement(after, last)
  support_lasts(after.votes[..last], before.votes, cast.file)
  if before.is_agreed(cast.file) { support_lasts(before.votes, after.votes[..last], cast.file) }
}

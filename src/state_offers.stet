// Remembers which files each address has stopped offering, so that a resumed download can't join
// parts of two.
part of state

// Call this before a tally is replaced by `next`, or removed.
fn State.note_ended_offer(edit self, target: Target, next: Tally?) {
  claim every key: FileKey {
    is_ending = target_of(key) == target
      and (old self).offers(key)
      and not (next is some(tally) and tally.may_offer(sha256_of(key)))
    @has_ended(key) == ((old self).has_ended(key) or is_ending)
  }

  status = @tallies.get(target)?.status() else return
  if status is :confirmed(sha256) and next?.status() != status {
    @ended_offers.put(file_key(target, sha256), ())
  }
}

spec fn State.offers(self, key: FileKey) -> Bool {
  @tallies.row(target_of(key)) is some(tally) and tally.may_offer(sha256_of(key))
}

spec fn State.has_ended(self, key: FileKey) -> Bool { @ended_offers.row(key) is not none }

// Each offer that has ended since `before` is on record. No other is added, and none is forgotten.
pub spec fn State.has_noted_offers_of(self, before: State) -> Bool {
  every key: FileKey {
    @has_ended(key) == (before.has_ended(key) or (before.offers(key) and not @offers(key)))
  }
}

pub fn State.has_offered_another(self, target: Target, sha256: Str) -> Bool {
  claim result == any key: FileKey {
    @has_ended(key) and target_of(key) == target and sha256_of(key) != sha256
  }

  @ended_offers.all().under(target).keys().any(key => sha256_of(key) != sha256)
}

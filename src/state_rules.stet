// The rules that every change to the tables has to follow. state.tests breaks each on purpose.
part of state

pub State is saved_state.Stored {
  // A builder may be revoked after its request has signed in, as during a long upload.
  fn check_caller(self, user: saved_state.AppUser, _now: Moment) {
    hash = user.key_hash else return
    if @builders.find(it => it.token_hash, hash) is none { fail error.new(401, code: "revoked") }
  }

  fn rules(before: State, after: State, edit tx: Tx) {
    // A new table has to be named here, so that its rules aren't forgotten.
    State {
      builders: _,
      releases: _,
      tallies: _,
      candidates: _,
      builds: _,
      dropped: _,
      ended_offers: _,
      withdrawals: _,
    } = after

    keep_builder_rules(before, after, edit tx)
    keep_release_rules(before, after, edit tx)
    keep_vote_rules(before, after, edit tx)
    keep_agreement_rules(before, after, edit tx)
    keep_build_rules(before, after, edit tx)
    keep_file_rules(before, after, edit tx)

    // These are proved of every change, but aren't checked as it runs.
    if not tx.skips_proof {
      proved require if before.is_whole() { after.is_whole() }
      proved require after.has_noted_offers_of(before)

      // A route that reordered the votes could make one late, and then withdraw it.
      proved require every target: Target {
        if before.tallies.row(target) is some(earlier)
            and after.tallies.row(target) is some(tally) {
          tally.keeps_lateness_of(earlier)
        }
      }
    }
  }
}

fn is_by_maintainer(tx: Tx) -> Bool { tx.role == maintainer_role }

inline fn keep_builder_rules(before: State, after: State, edit tx: Tx) {
  State { builders, .. } = after

  only_maintainers = builders.all_changes(before.builders, (_, _, _) => is_by_maintainer(tx))
  kept_only_maintainers = tx.keeps_rule("only a maintainer changes the builders", only_maintainers)
  proved require kept_only_maintainers

  // A builder that moved could be counted for two organizations.
  stays_put = builders.all_changes(before.builders, (_, was, now) => {
    was is none or was?.organization == now?.organization
  })

  kept_stays_put = tx.keeps_rule("a builder keeps its organization", stays_put)
  proved require kept_stays_put

  // Otherwise the name on an old upload could come to mean someone else.
  same_token = builders.all_changes(before.builders, (_, was, now) => {
    was is none or now?.token_hash is none or was?.token_hash == now?.token_hash
  })

  kept_same_token = tx.keeps_rule("a builder never gets another token", same_token)
  proved require kept_same_token
}

inline fn keep_release_rules(before: State, after: State, edit tx: Tx) {
  State { releases, tallies, .. } = after

  // Builders vouched for the source as it was declared, so a release is never edited.
  declared = releases.all_changes(before.releases, (_, was, now) => {
    is_by_maintainer(tx) and (was is none or now is none)
  })

  kept_declared = tx.keeps_rule("a release stays as a maintainer declared it", declared)
  proved require kept_declared

  with_release = tallies.all_changes(before.tallies, ((version, _), was, _) => {
    was is not none or (releases.has(version) and not before.releases.has(version))
  })

  kept_with_release = tx.keeps_rule("a platform is declared along with its release", with_release)
  proved require kept_with_release
}

inline fn keep_vote_rules(before: State, after: State, edit tx: Tx) {
  State { builders, tallies, .. } = after

  own_votes = tallies.all_changes(before.tallies, (_, was, now) => {
    tally = now else return true
    tally.votes.all(vote => {
      if was is some(earlier) and earlier.votes.has(vote) { return true }
      tx.user_id == builder_id(vote.builder)
        and builders.get(vote.builder)?.organization == vote.organization
    })
  })

  kept_own_votes = tx.keeps_rule("a builder votes only in its own name", own_votes)
  proved require kept_own_votes

  own_withdrawals = tallies.all_changes(before.tallies, (_, was, now) => {
    earlier = was else return true
    is_by_maintainer(tx) or earlier.votes.all(vote => {
      (now is some(tally) and tally.votes.has(vote))
        or tx.user_id == builder_id(vote.builder)
        or after.is_revoked(vote.builder)
    })
  })

  kept_own_withdrawals =
    tx.keeps_rule("a builder withdraws only its own vote, or a revoked builder's", own_withdrawals)
  proved require kept_own_withdrawals
}

inline fn keep_agreement_rules(before: State, after: State, edit tx: Tx) {
  State { releases, tallies, .. } = after

  // A vote for an agreed file can go only if it's late, and its builder has been revoked.
  lasts = tallies.all_changes(before.tallies, ((version, _), was, now) => {
    earlier = was else return true
    tally = now else return not releases.has(version)
    tally.required == earlier.required and earlier.votes.all(vote => {
      if tally.votes.has(vote) or not earlier.is_agreed(vote.file) { return true }
      earlier.is_late(vote) and after.is_revoked(vote.builder)
    })
  })

  kept_lasts = tx.keeps_rule("agreement lasts as long as its release", lasts)
  proved require kept_lasts

  no_help = tallies.all_changes(before.tallies, (_, was, now) => {
    (some(earlier), some(tally)) = (was, now) else return true
    earlier.votes.all(vote => {
      if not after.is_revoked(vote.builder) or earlier.is_agreed(vote.file) { return true }
      not (tally.votes.has(vote) and tally.is_agreed(vote.file))
    })
  })

  kept_no_help = tx.keeps_rule("a revoked builder's vote makes no new agreement", no_help)
  proved require kept_no_help

  settled = tallies.all_changes(before.tallies, (_, was, now) => {
    is_by_maintainer(tx) or was?.settlement == now?.settlement
  })

  kept_settled = tx.keeps_rule("only a maintainer settles a dispute", settled)
  proved require kept_settled
}

inline fn keep_build_rules(before: State, after: State, edit tx: Tx) {
  State { tallies, builds, .. } = after

  own_builds = builds.all_changes(before.builds, ((_, _, builder), _, now) => {
    now is none or tx.user_id == builder_id(builder)
  })

  kept_own_builds = tx.keeps_rule("a builder describes only its own build", own_builds)
  proved require kept_own_builds

  same_build = builds.all_changes(before.builds, ((version, platform, builder), was, now) => {
    if was is none { return true }
    tally = tallies.get((version, platform)) else return true
    earlier = before.tallies.get((version, platform)) else return true
    not earlier.is_bound(builder)
      or (now is none and tally.votes.all(vote => vote.builder != builder))
  })

  kept_same_build = tx.keeps_rule("an agreed vote keeps its environment and time", same_build)
  proved require kept_same_build
}

inline fn keep_file_rules(before: State, after: State, edit tx: Tx) {
  State { candidates, .. } = after

  same_bytes = candidates.all_changes(before.candidates, ((_, _, sha256), was, now) => {
    candidate = now else return true
    was is none and candidate.file.sha256 == sha256
  })

  kept_same_bytes = tx.keeps_rule("a candidate's bytes never change", same_bytes)
  proved require kept_same_bytes

  within_quota = candidates.all_new_values(
    before.candidates,
    it => it.first_builder,
    builder => {
      candidates.sum_by(it => it.bytes_by_builder, builder) <= max_bytes_per_builder
    },
  )

  tx.guard_rule("a builder stays within its quota", within_quota, message: "Your quota is used up.")
}

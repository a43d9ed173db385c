// The route by which a maintainer chooses between files that have all reached agreement.
import error
import json { Json }
import server/http { Request, Response }
import server/verbs { Verbs }
import ./access { Maintainer }
import ./agreement { Settlement, Tally }
import ./names { Name, Version }
import ./releases
import ./state { database, State, Target }

pub fn add_routes(edit router: http.Router<Text>) {
  router.write("PUT /releases/:version/:platform/settlement", settle)
}

type Reason = Text where not it.is_blank(), "can't be blank"

// The maintainer names the files to reject, so that one that they haven't seen is never ruled on.
data Decision is Json { chosen: Text, rejected: List<Text>, reason: Reason }

fn settle(
  caller: Maintainer,
  request: Request,
  version: Version,
  platform: Name,
  decision: Decision,
) -> Response {
  database.write(request, caller, (state, tx) => {
    access.require_maintainer(tx)
    Decision { chosen, rejected, reason } = decision
    ruling = Settlement { chosen, rejected, reason, maintainer: tx.user_id, at: tx.now }
    tally = record(edit state, (version, platform), ruling)
    tx.log_after_commit("{tx.user_id} settled {version} for {platform} in favor of {chosen}")
    http.json_of(200, releases.platform_view(platform, tally))
  })
}

fn record(edit state: State, target: Target, ruling: Settlement) -> Tally {
  // A settlement that fits the dispute is never refused, and is saved as it was given.
  claim succeeds
    == ((old state).tallies.row(target) is some(tally)
      and tally.may_settle(ruling.chosen, ruling.rejected))
  claim if succeeds {
    state.tallies.row(target) == result and result.settlement == ruling
  }

  claim if succeeds { result.status() == :confirmed(ruling.chosen) }

  var tally = error.found(state.tallies.get(target))
  if not tally.settle(ruling) {
    fail error.conflict(
      "Two or more files must have reached agreement. Choose one, and reject just the others.",
      code: "no_such_dispute",
    )
  }

  state.save_tally(target, tally)
  tally
}

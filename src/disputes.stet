// The route by which a maintainer chooses between files that have all reached agreement.
import error
import json { Json }
import server/http { Request, Response }
import server/verbs { Verbs }
import ./access { Maintainer }
import ./agreement { Settlement }
import ./names { Name, Version }
import ./releases
import ./state { database }

pub fn add_routes(edit router: http.Router<Text>) {
  router.write("PUT /releases/:version/:platform/settlement", settle)
}

type Reason = Text where not it.is_blank(), "can't be blank"

// The maintainer names the files to reject, so that one that they haven't seen is never ruled on.
data Decision is Json { chosen: Text, rejected: List<Text>, reason: Reason }

fn settle(
  caller: Maintainer,
  request: Request,
  version: Version,
  platform: Name,
  decision: Decision,
) -> Response {
  database.write(request, caller, (state, tx) => {
    var tally = error.found(state.tallies.get((version, platform)))
    Decision { chosen, rejected, reason } = decision
    if not tally.settle(Settlement {
      chosen,
      rejected,
      reason,
      maintainer: tx.user_id,
      at: tx.now,
    }) {
      fail error.conflict(
        "Two or more files must have reached agreement. Choose one, and reject just the others.",
        code: "no_such_dispute",
      )
    }

    state.save_tally((version, platform), tally)
    tx.log_after_commit("{tx.user_id} settled {version} for {platform} in favor of {chosen}")
    http.json_of(200, releases.platform_view(platform, tally))
  })
}

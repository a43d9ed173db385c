import codec
import tasks
import server/scenarios { Reply, anonymous }
import ./scenes {
  declare_and_upload, hash_of, inspect, maintainer, new_builder, refusal, with_pair, with_server,
}

with scenarios

const linux = "/releases/1.0/linux"

test "identical files are grouped, and the most organizations come first" {
  with_server(() => {
    declare_and_upload("a1=odd a2=odd a3=odd b1=good")
    _ = scenes.upload(new_builder("c1", "c"), "good", `{"cc":"gcc 13","user":"josé"}`)
    report = inspect("groups")
    expect report.int_at("groups.size") == 2
    expect report.text_at("groups.0.sha256") == hash_of("good")
    expect report.int_at("groups.0.size") == 4 and report.json_at("groups.0.is_agreed") == "true"
    expect report.text_at("groups.0.builds.1.builder") == "c1"
    expect report.json_at("groups.0.builds.1.environment") == `{"cc":"gcc 13","user":"josé"}`
    expect report.json_at("groups.1.organizations") == `["a"]`
    expect report.int_at("groups.1.builds.size") == 3
    expect report.json_at("groups.1.is_agreed") == "false"
    expect maintainer().get("/releases/1.0/mac/groups").body == `{"groups":[]}`
  })
}

test "a maintainer can fetch a candidate" {
  with_server(() => {
    declare_and_upload("a1=odd")
    expect inspect("groups/{hash_of("odd")}/file").body == "odd"
    expect inspect("groups/{hash_of("other")}/file").status() == 404
  })
}

test "builders and users can't look at candidates, even their own" {
  with_server(() => {
    declare_and_upload("a1=odd")
    b1 = new_builder("b1", "b")
    _ = scenes.upload(b1, "own")
    paths: List<Text> = [
      "differences",
      "differences?entry=app/run",
      "entries",
      "groups",
      "groups/{hash_of("odd")}/file",
      "groups/{hash_of("own")}/file",
    ]
    for path in paths {
      expect b1.get("{linux}/{path}").status() == 403
      expect anonymous().get("{linux}/{path}").status() == 401
    }
  })
}

fn binary(time: Str, home: Str) -> List<u8> {
  concat([[0; 100], "built at {time}", [0; 200], "/home/{home}/tool.c", [0; 10]])
}

test "a comparison has the differing ranges, the text near them and the separating settings" {
  with_server(() => {
    _ = scenes.declare("1.0")
    for (name, contents, environment) in [
      ("c", binary("13:00", "robert"), `{"cc":"gcc","host":"c","TZ":"CET"}`),
      ("a", binary("12:00", "ann"), `{"cc":"gcc","host":"a"}`),
      ("b", binary("12:00", "ann"), `{"cc":"gcc","host":"b"}`),
    ] {
      _ = scenes.upload(new_builder(name, name), contents, environment)
    }

    report = inspect("differences")
    expect report.json_at("left.organizations") == `["a","b"]`
    expect report.json_at("right.organizations") == `["c"]`
    expect report.int_at("settings.size") == 2 and report.int_at("ranges.size") == 2
    expect report.json_at("settings.0") == `{"name":"TZ","left":[null],"right":["CET"]}`
    expect report.json_at("settings.1") == `{"name":"host","left":["a","b"],"right":["c"]}`
    expect report.json_at("ranges.0.left")
      == `{"start":110,"end":111,"hex":"32","nearby_text":[{"offset":100,"text":"built at 12:00"}]}`
    expect report.text_at("ranges.0.right.nearby_text.0.text") == "built at 13:00"
    expect report.int_at("ranges.1.left.end") == 323 and report.int_at("ranges.1.right.end") == 326
    expect report.text_at("ranges.1.right.nearby_text.0.text") == "/home/robert/tool.c"

    expect inspect("differences?limit=1").int_at("next") == 320
    expect inspect("differences?from=320").json_at("ranges.0") == report.json_at("ranges.1")
  })
}

// "line 0000" to "line 0099", each followed by a zero byte.
const records = List.filled_by(100, number => "line {number.zero_pad(4)}\0").join("")

// Expects the comparison to have exactly one range from that offset on.
fn last_range(from: Int) -> Reply {
  report = inspect("differences?from={from}")
  expect report.int_at("ranges.size") == 1 and not report.contains(`"next"`)
  report
}

fn span_of(report: Reply, side: Str) -> (Int, Int) {
  (report.int_at("ranges.0.{side}.start"), report.int_at("ranges.0.{side}.end"))
}

test "`from` looks further into the bytes that only one file has" {
  (short, long): (Str, Str) = ("HEADTAIL", "HEAD{records}TAIL")
  (shorter, longer) = each(("left", "right"), ("right", "left"))
  (left, right) = if shorter == "left" { (short, long) } else { (long, short) }
  with_pair(left, right, _ => {
    for (from, start, count) in [(0, 4, 1_000), (4, 4, 1_000), (504, 504, 500), (1_003, 1_003, 1)] {
      report = last_range(from)
      expect span_of(report, longer) == (start, 1_004)
      expect report.int_at("ranges.0.differing_bytes") == count
      expect report.json_at("ranges.0.{shorter}")
        == `{"start":4,"end":4,"hex":"","nearby_text":[{"offset":0,"text":"HEADTAIL"}]}`
    }

    middle = last_range(from: 504)
    expect middle.text_at("ranges.0.{longer}.hex") == codec.hex(long[504..568])
    expect middle.json_at("ranges.0.{longer}").contains(`{"offset":504,"text":"line 0050"}`)
    expect last_range(from: 1_003).text_at("ranges.0.{longer}.hex") == "00"

    past = inspect("differences?from=1004")
    expect past.int_at("ranges.size") == 0 and not past.contains(`"next"`)
  })
}

test "the shorter file shows its text, even if `from` is beyond its end" {
  with_pair("HEAD", "HEAD{records}", _ => {
    report = last_range(from: 904)
    expect span_of(report, "right") == (904, 1_004)
    expect report.int_at("ranges.0.differing_bytes") == 100
    expect report.json_at("ranges.0.right").contains(`{"offset":904,"text":"line 0090"}`)
    expect report.json_at("ranges.0.left")
      == `{"start":4,"end":4,"hex":"","nearby_text":[{"offset":0,"text":"HEAD"}]}`
  })
}

test "`from` moves through changed bytes, and on into the extra ones" {
  with_pair("HEAD{"x".repeat(100)}TAIL", "HEAD{records}TAIL", _ => {
    changed = last_range(from: 54)
    expect span_of(changed, "left") == (54, 104) and span_of(changed, "right") == (54, 1_004)
    expect changed.int_at("ranges.0.differing_bytes") == 950

    extra = last_range(from: 204)
    expect span_of(extra, "left") == (104, 104) and span_of(extra, "right") == (204, 1_004)
    expect extra.int_at("ranges.0.differing_bytes") == 800
  })
}

test "a maintainer chooses which groups to compare" {
  with_server(() => {
    declare_and_upload("a1=x b1=x c1=y d1=z")
    (query, sides) = each(
      ("left={hash_of("z")}", "7a 78"),
      ("right={hash_of("x")}", "79 78"),
      ("left={hash_of("z")}&right={hash_of("y")}", "7a 79"),
    )

    report = inspect("differences?{query}")
    expect "{report.text_at("ranges.0.left.hex")} {report.text_at("ranges.0.right.hex")}" == sides
  })
}

test "a comparison needs two groups that exist" {
  with_server(() => {
    declare_and_upload("a1=x b1=x")
    expect refusal(inspect("differences")) == "409 no_disagreement"
    expect inspect("differences?left={hash_of("y")}").status() == 404
    expect inspect("differences?from=-1").status() == 400
  })
}

test "a comparison is whole or refused, if its release is deleted at the same time" {
  with_server(() => {
    declare_and_upload("a1=x b1=y")
    (report, _) = simulate(only: [], () => {
      tasks.all(() => inspect("differences"), () => maintainer().delete("/releases/1.0"))
    })

    expect report.status() == 404 or report.text_at("ranges.0.right.hex") == "79"
  })
}

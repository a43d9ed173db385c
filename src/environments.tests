// Reads builders' settings, as in "cc=gcc tz=utc, cc=gcc" for two builders.
fn group_of(text: Str) -> List<Environment> {
  text.split(',').map(builder => {
    var environment = Map<Text, Text>()
    for word in builder.words() {
      (name, value) = word.cut('=')
      environment[name] = value else panic("a setting needs a value")
    }

    environment
  })
}

fn names_between(left: Str, right: Str) -> Text {
  separators(group_of(left), group_of(right)).map(setting => copy setting.name).join(" ")
}

expect names_between("cc=gcc", "cc=gcc") == ""
expect names_between("cc=gcc tz=utc", "tz=cet cc=gcc") == "tz"

test "a setting doesn't separate groups that share one of its values" {
  expect names_between("cc=gcc tz=utc, cc=gcc tz=cet", "cc=tcc tz=jst, cc=tcc tz=cet") == "cc"
}

test "leaving a setting out is a value of its own" {
  expect separators(group_of("cc=gcc"), group_of("cc=gcc lto="))
    == [Separator { name: "lto", left: [none], right: [""] }]
  expect names_between("cc=gcc", "cc=gcc lto=on, cc=gcc") == ""
}

test "a setting that's steady within each group comes before one that varies" {
  expect names_between("host=a tz=utc, host=b tz=utc", "host=c tz=cet") == "tz host"
}

# Matching Release Builds

An HTTP release store that offers a download only after independent builders upload identical
bytes, and helps maintainers locate the differences when they disagree.

## Running it
Build it with `stet build`, and give each maintainer a long random token:

    export TOKEN=$(head -c 24 /dev/urandom | base64)
    MAINTAINER_TOKENS="mia:$TOKEN" tmp/main &

`MAINTAINER_TOKENS` is a list of name:token pairs, separated by commas. `HOST` and `PORT` default to
127.0.0.1 and 8080. To serve others, put a proxy with TLS in front, and list the site's names in
`HOSTS`. Everything is kept in the folder `DATA` (data/ by default), with the uploads in its files/.
To back it up, stop the server and copy that whole folder, since a backup of the store alone lacks
the uploads. Set `DATA_THERE=1` after the first start, so that a missing store stops the server:
otherwise it starts empty, and clears files/.

A maintainer declares a release and registers builders, who each get a token:

    URL=http://127.0.0.1:8080
    maintainer() { curl -s --oauth2-bearer "$TOKEN" "$@"; }
    register() {
      maintainer $URL/builders --json "{\"name\":\"$1\",\"organization\":\"$2\"}" |
        sed 's/.*"token":"\([^"]*\)".*/\1/'
    }
    maintainer $URL/releases --json '{"version":"1.0","source":"commit 4f2a","platforms":["linux"]}'
    ANN=$(register ann acme) BO=$(register bo borealis)

Their first builds disagree, and the maintainer sees that byte 10 differs, that it's in the text
"built at 12:00", and that TZ separates the two:

    upload() {
      printf "$2" | curl -s --oauth2-bearer "$1" -X PUT $URL/releases/1.0/linux/build \
        -F file=@- --form-string "environment=$3"
    }
    upload $ANN 'built at 12:00' '{"cc":"gcc 13","TZ":"UTC"}'
    upload $BO 'built at 13:00' '{"cc":"gcc 13","TZ":"CET"}'
    maintainer $URL/releases/1.0/linux/differences

Bo builds again, and then anyone can download the file:

    upload $BO 'built at 12:00' '{"cc":"gcc 13","TZ":"UTC"}'
    curl -f $URL/releases/1.0/linux/download

## Routes
Below, `…` is `/releases/:version/:platform`. An error is `{"error": code, "message": text}`. A list
takes `limit` (up to 200), and `from`, which is the `next` of the page before.

| Route | Who | What it does |
|-|-|-|
| `GET /releases`, `GET /releases/:version` | Anyone | Shows each platform as `pending`, `confirmed` or `disputed`, with a confirmed file's SHA-256 and organizations |
| `GET …/download` | Anyone | Sends the confirmed file, or else 409 `pending` or `disputed` |
| `PUT …/build` | Builder | Takes a form with a `file`, and an `environment` that's a JSON object of strings |
| `POST /builders` | Maintainer | Takes `{name, organization}`, and shows the builder's token, once |
| `GET /builders`, `DELETE /builders/:name` | Maintainer | Lists the builders, or revokes one |
| `POST /releases` | Maintainer | Takes `{version, source, platforms, required}`. `required` counts organizations, and is 2 unless it's set higher |
| `DELETE /releases/:version` | Maintainer | Deletes a release and its files |
| `GET …/groups` | Maintainer | Lists the groups of identical builds, with their environments |
| `GET …/groups/:sha256/file` | Maintainer | Sends a group's file |
| `GET …/differences` | Maintainer | Compares the two leading groups, or those whose hashes are given as `left` and `right`. Its `ranges` are a list, whose `from` can be any offset, to look further into a range |
| `PUT …/settlement` | Maintainer | Takes `{chosen, rejected, reason}`: one agreed file's hash, and a list of all the other agreed ones' |
| `GET /healthz` | Anyone | Says that the server is up |

## What's checked
**Proved,** given the record of who uploaded which file:
- The download route picks only a file that the required number of different organizations, and at
  least two, uploaded. If another file has reached agreement too, a maintainer's settlement chose
  this one and rejected that one.
- A platform is pending only while no file has reached agreement, and disputed only if two have.
- Adding, replacing or withdrawing an upload in that record never ends a dispute, or puts another
  file in a confirmed one's place.
- Only the download route and maintainers' routes use the code that sends or excerpts a stored file.
- Each side of a range in a comparison is within its file's size, and doesn't start before `from`
  unless it's empty.
- Of two groups' environments, the settings that are reported are exactly those for which the
  groups have no value in common.

**Checked at run time:**
- An upload joins a group only after it's compared with that group's file, byte for byte.
- Every change to the data has to follow these rules. Only a maintainer changes builders, releases
  and settlements. A builder uploads only in its own name, and for its own organization. An upload
  that has reached agreement stays until its release is deleted.

**Only tested:** signing in; saving an upload and its record, and sending it back unchanged; which
bytes the ranges cover and count, that the route passes `from` on, and that moving it shows every
byte of every range; the nearby text, and the settings' values and order; races, crashes and a full
disk, in simulation; and that a dispute cuts off a download in progress. test/largest.sh runs
256 MiB files through the built server.

**Trusted:** that the organizations that maintainers register are really independent, and that
builders really build the source, and describe their environments truthfully.

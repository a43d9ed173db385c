// The two groups that a comparison is about. Both kinds of comparison begin here.
import error
import server/http { Request }
import ./environments { Environment, Separator }
import ./groups { groups_of, Group }
import ./state { database, file_key, Target }
import ./stored_files { File }

pub type Pair { left: Group, right: Group }
pub data Files { target: Target, left: File, right: File }

// A side that isn't named gets the leading group, apart from the other side's.
pub fn find(request: Request, target: Target, left_hash: Str?, right_hash: Str?) -> (Pair, Files) {
  database.read(request, state => {
    all = groups_of(state, target)
    left = pick(all, left_hash, right_hash)
    right = pick(all, right_hash, left.sha256)
    files = Files {
      target,
      left: state.candidate(file_key(target, left.sha256)),
      right: state.candidate(file_key(target, right.sha256)),
    }

    (Pair { left, right }, files)
  })
}

fn pick(all: [Group], named: Str?, other_side: Str?) -> Group {
  if named is some(sha256) {
    return all.first_where(group => group.sha256 == sha256) else fail error.not_found()
  }

  all.first_where(group => group.sha256 != other_side) else fail error.conflict(
    "There aren't two different files to compare.",
    code: "no_disagreement",
  )
}

// What both kinds of comparison say of the groups themselves.
pub data Summary { left: Compared, right: Compared, settings: List<Separator> }

pub data Compared {
  sha256: Text,
  size: Int,
  organizations: List<Text>,
  late_organizations: List<Text>,
}

// This uses the pair up, so that its environments aren't held while the files are compared.
pub fn Pair.summarize(take self, request: Request) -> Summary {
  settings = request.compute(() => {
    environments.separators(environments_of(@left), environments_of(@right))
  })

  Summary { left: compared(@left), right: compared(@right), settings }
}

// A late upload may be a copy, so it doesn't show how the file was built. A group's first upload is
// never late.
fn environments_of(group: Group) -> List<Environment> {
  group.builds.filter(build => not build.is_late).map(build => copy build.environment)
}

fn compared(group: Group) -> Compared {
  Group { sha256, size, organizations, late_organizations, .. } = group
  Compared { sha256, size, organizations, late_organizations }
}

// Checks both files for damage, and then lets `look` read them.
pub inline fn Files.look_into<T, E>(self, look: fn() -> T fails E) -> T {
  {
    @verify()
    look()
  } catch e {
    @require_stored()
    fail e
  }
}

fn Files.verify(self) {
  stored_files.verify(@left) catch e {
    stored_files.verify(@right)  // If this is damaged too, the log should name both.
    fail e
  }

  stored_files.verify(@right)
}

// A file can't be read once it has been replaced or deleted, which isn't the disk's fault.
fn Files.require_stored(self) {
  for file in [@left, @right] {
    _ = error.found(database.state().candidates.get(file_key(@target, file.sha256)))
  }
}

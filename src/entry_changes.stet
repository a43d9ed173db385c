// Pairs two archives' entries by name, and says which of them differ, and how.
import ./entries { Details, Entries }
import ./paging { PageSize }

pub type Aspect = presence | kind | content | mode | owner | modified

pub data Change { name: Text, left: Details?, right: Details?, differs: List<Aspect> }

// Only `changes` and `next` depend on the page.
pub data Listing {
  changes: List<Change>,
  next: Text?,
  counts: Counts,
  order_differs: Bool,
  // No entry differs, and nor does the order.
  are_alike: Bool,
}

pub data Counts {
  presence: Int,
  kind: Int,
  content: Int,
  mode: Int,
  owner: Int,
  modified: Int,
  same: Int,
}

fn differs_in(aspect: Aspect, left: Entries, right: Entries, name: Str) -> Bool {
  ours = left.get(name) else return aspect is :presence and right.has(name)
  theirs = right.get(name) else return aspect is :presence
  match aspect {
    :presence => false
    :kind => ours.details.kind != theirs.details.kind
    :content => ours.details.content != theirs.details.content
    :mode => ours.details.mode != theirs.details.mode
    :owner => ours.details.owner != theirs.details.owner
    :modified => ours.details.modified != theirs.details.modified
  }
}

fn is_same(left: Entries, right: Entries, name: Str) -> Bool {
  left.get(name)?.details == right.get(name)?.details
}

// Lists the changes whose names are `from` or later, and if there's an `only`, differ in that.
pub fn between(
  left: Entries,
  right: Entries,
  only: Aspect?,
  from: Str,
  limit: PageSize,
) -> Listing {
  (left_names, right_names) = (names_of(left), names_of(right))
  names = left_names + right_names.filter(name => not left.has(name))
  wanted = names.filter(name => name >= from and is_wanted(only, left, right, name)).sorted()
  order_differs =
    left_names.filter(name => right.has(name)) != right_names.filter(name => left.has(name))

  Listing {
    changes: wanted.first_items(limit).map(name => change_of(left, right, name)),
    next: wanted.get(limit),
    counts: counts_of(left, right, names),
    order_differs,
    are_alike: not order_differs and names.all(name => is_same(left, right, name)),
  }
}

// These are borrowed, since names may be most of what an archive takes in memory.
fn names_of(entries: Entries) -> List<Str> {
  List.filled_by(entries.size, at => entries.key_at(at)[..])
}

fn is_wanted(only: Aspect?, left: Entries, right: Entries, name: Str) -> Bool {
  if only is some(aspect) {
    differs_in(aspect, left, right, name)
  } else {
    not is_same(left, right, name)
  }
}

fn change_of(left: Entries, right: Entries, name: Str) -> Change {
  Change {
    name,
    left: left.get(name)?.details,
    right: right.get(name)?.details,
    differs: Aspect.all.filter(aspect => differs_in(aspect, left, right, name)),
  }
}

fn counts_of(left: Entries, right: Entries, names: [Str]) -> Counts {
  Counts {
    presence: names.count(name => differs_in(:presence, left, right, name)),
    kind: names.count(name => differs_in(:kind, left, right, name)),
    content: names.count(name => differs_in(:content, left, right, name)),
    mode: names.count(name => differs_in(:mode, left, right, name)),
    owner: names.count(name => differs_in(:owner, left, right, name)),
    modified: names.count(name => differs_in(:modified, left, right, name)),
    same: names.count(name => is_same(left, right, name)),
  }
}

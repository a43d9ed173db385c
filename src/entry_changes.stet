// Pairs two archives' entries by name, and says which of them differ, and how.
import ./entries { Details, Entries }
import ./paging { PageSize }

pub type Aspect = presence | kind | content | mode | owner | modified

pub data Change { name: Text, left: Details?, right: Details?, differs: List<Aspect> }

// Only `changes` and `next` depend on the page.
pub data Listing {
  changes: List<Change>,
  next: Text?,
  counts: Counts,
  order_differs: Bool,
  // No entry differs, and nor does the order.
  are_alike: Bool,
}

pub data Counts {
  presence: Int,
  kind: Int,
  content: Int,
  mode: Int,
  owner: Int,
  modified: Int,
  same: Int,
}

fn differs_in(aspect: Aspect, left: Entries, right: Entries, name: Str) -> Bool {
  claim result == should_list(aspect, left.get(name)?.details, right.get(name)?.details)

  ours = left.get(name) else return aspect is :presence and right.has(name)
  theirs = right.get(name) else return aspect is :presence
  match aspect {
    :presence => false
    :kind => ours.details.kind != theirs.details.kind
    :content => ours.details.content != theirs.details.content
    :mode => ours.details.mode != theirs.details.mode
    :owner => ours.details.owner != theirs.details.owner
    :modified => ours.details.modified != theirs.details.modified
  }
}

fn is_same(left: Entries, right: Entries, name: Str) -> Bool {
  left.get(name)?.details == right.get(name)?.details
}

spec fn should_list(only: Aspect?, left: Details?, right: Details?) -> Bool {
  is_paired = left is not none and right is not none
  match only {
    none => left != right
    some(:presence) => (left is none) != (right is none)
    some(:kind) => is_paired and left?.kind != right?.kind
    some(:content) => is_paired and left?.content != right?.content
    some(:mode) => is_paired and left?.mode != right?.mode
    some(:owner) => is_paired and left?.owner != right?.owner
    some(:modified) => is_paired and left?.modified != right?.modified
  }
}

// Lists the changes whose names are `from` or later, and if there's an `only`, differ in that.
pub fn between(
  left: Entries,
  right: Entries,
  only: Aspect?,
  from: Str,
  limit: PageSize,
) -> Listing {
  // Nothing is left out between `from` and the next page.
  claim every name: Text {
    is_on_page = from <= name and (result.next is not some(next) or name < next)
    if is_on_page and should_list(only, left.get(name)?.details, right.get(name)?.details) {
      any change in result.changes { change.name == name }
    }
  }

  // Nothing that's the same is listed, and each row tells the truth.
  claim every change in result.changes {
    change.left != change.right
      and change.left == left.get(change.name)?.details
      and change.right == right.get(change.name)?.details
      and should_list(only, change.left, change.right)
      and from <= change.name
  }

  claim every change in result.changes {
    change.differs.size > 0 and every aspect: Aspect {
      change.differs.has(aspect) == should_list(aspect, change.left, change.right)
    }
  }

  claim every at in 1..result.changes.size { result.changes[at - 1].name < result.changes[at].name }
  claim if result.next is some(next) {
    result.changes.size == limit and every change in result.changes { change.name < next }
  }

  claim result.are_alike
    == (not result.order_differs
      and every name: Text { left.get(name)?.details == right.get(name)?.details })

  names = names_in_either(left, right)
  wanted = names.filter(name => name >= from and is_wanted(only, left, right, name))
  (page, next) = first_in_order(wanted, limit)
  changes = page.map(name => change_of(left, right, name))
  prove changes.size == page.size and every at in 0..page.size { changes[at].name == page[at] }
  order_differs = shared_names(left, right) != shared_names(right, left)
  Listing {
    changes,
    next,
    counts: counts_of(left, right, names),
    order_differs,
    are_alike: not order_differs and names.all(name => is_same(left, right, name)),
  }
}

// These are borrowed, since names may be most of what an archive takes in memory.
fn names_of(entries: Entries) -> List<Str> {
  claim result.all_distinct(name => name)
  claim every name: Text { result.has(name) == entries.has(name) }

  List.filled_by(entries.size, at => entries.key_at(at)[..])
}

fn names_in_either(left: Entries, right: Entries) -> List<Str> {
  claim result.all_distinct(name => name)
  claim every name: Text { result.has(name) == (left.has(name) or right.has(name)) }

  names_of(left) + names_of(right).filter(name => not left.has(name))
}

// These are in our order.
fn shared_names(ours: Entries, theirs: Entries) -> List<Str> {
  names_of(ours).filter(name => theirs.has(name))
}

// Returns the first `limit` names in byte order, and the one after those.
fn first_in_order(names: [Str], limit: Size) -> (List<Str>, Str?) {
  proved require names.all_distinct(name => name)
  claim every name in result.0 { names.has(name) }
  claim every name in names {
    result.0.has(name) or (result.1 is some(next) and next <= name)
  }

  claim every at in 1..result.0.size { result.0[at - 1] < result.0[at] }
  claim if result.1 is some(next) {
    result.0.size == limit and every name in result.0 { name < next }
  }

  sorted = names.sorted()
  (sorted.first_items(limit), sorted.get(limit))
}

fn is_wanted(only: Aspect?, left: Entries, right: Entries, name: Str) -> Bool {
  claim result == should_list(only, left.get(name)?.details, right.get(name)?.details)

  if only is some(aspect) {
    differs_in(aspect, left, right, name)
  } else {
    not is_same(left, right, name)
  }
}

fn change_of(left: Entries, right: Entries, name: Str) -> Change {
  claim result.differs.is_empty() == (result.left == result.right)
  claim every aspect: Aspect {
    result.differs.has(aspect) == should_list(aspect, result.left, result.right)
  }

  Change {
    name,
    left: left.get(name)?.details,
    right: right.get(name)?.details,
    differs: Aspect.all.filter(aspect => differs_in(aspect, left, right, name)),
  }
}

fn counts_of(left: Entries, right: Entries, names: [Str]) -> Counts {
  Counts {
    presence: names.count(name => differs_in(:presence, left, right, name)),
    kind: names.count(name => differs_in(:kind, left, right, name)),
    content: names.count(name => differs_in(:content, left, right, name)),
    mode: names.count(name => differs_in(:mode, left, right, name)),
    owner: names.count(name => differs_in(:owner, left, right, name)),
    modified: names.count(name => differs_in(:modified, left, right, name)),
    same: names.count(name => is_same(left, right, name)),
  }
}

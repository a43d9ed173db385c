import ./entries { Digest, Entry, Owner }
import ./unpacking { Packed }

// These are in byte order.
const names: [Str; 6] = ["", "B", "a", "a/b", "b", "é"]

// Each Bool chooses between two values of one detail, in the order of the aspects.
type NameIndex = Int where 0 <= it < 6
data Drawn { name: NameIndex, choices: [Bool; 5] }

fn entries_of(drawn: [Drawn]) -> Entries {
  Map.of(drawn, item => {
    [kind, content, mode, owner, modified] = item.choices
    details = Details {
      kind: if kind { :file } else { :symlink },
      content: Digest { size: 1, sha256: [if content { 1 } else { 0 }; 32] },
      mode: if mode { 0 } else { none },
      owner: Owner { uid: 0, gid: 0, user: [if owner { 0xe8 } else { 0xe9 }], group: [] },
      modified: "{modified}",
    }

    (
      copy names[item.name],
      Entry { details, packed: Packed { start: 0, end: 0 }, offset: drawn.size },
    )
  })
}

fn expected_aspects(left: [Drawn], right: [Drawn], name: Int) -> List<Aspect>? {
  match (left.last_where(item => item.name == name), right.last_where(item => item.name == name)) {
    (none, none) => none
    (some(a), some(b)) =>
      Aspect.all[1..].filter(aspect => a.choices[Int(aspect) - 1] != b.choices[Int(aspect) - 1])
    else => [:presence]
  }
}

type SmallPage = Int where 1 <= it <= 3

test "the pages have just the entries that differ, and each counts them all" (
  left: List<Drawn>,
  right: List<Drawn>,
  only: Aspect?,
  limit: SmallPage,
) {
  var all = List<(Text, List<Aspect>)>()
  for at, name in names {
    if expected_aspects(left, right, at) is some(aspects) { all.push((name, aspects)) }
  }

  var listed = List<(Text, List<Aspect>)>(), next: Text? = ""
  while next is some(from) {
    page = between(entries_of(left), entries_of(right), only, from, limit)
    Counts { presence, kind, content, mode, owner, modified, same } = page.counts
    expect Aspect.all.map(aspect => all.count(row => row.1.has(aspect)))
      == [presence, kind, content, mode, owner, modified]
    expect same == all.count(row => row.1.is_empty())
    listed += page.changes.map(change => (copy change.name, copy change.differs))
    next = page.next
  }

  expect listed == all.filter(row => row.1.any(aspect => only is none or only == aspect))
}

// Returns `order_differs` and `are_alike`.
fn flags(left: [NameIndex], right: [NameIndex]) -> (Bool, Bool) {
  sides =
    [left, right].map(side => entries_of(side.map(name => Drawn { name, choices: [true; 5] })))
  listing = between(sides[0], sides[1], none, "", 1)
  (listing.order_differs, listing.are_alike)
}

test flags {
  [2, 1], [2, 1]       => (false, true)
  [2, 1], [1, 2]       => (true, false)
  [0, 2, 1], [2, 3, 1] => (false, false)
  [], []               => (false, true)
}

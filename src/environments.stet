// What builders say about how they built a file, and which of that could explain a disagreement.

// Settings by name, such as "compiler" and "TZ". Builders choose the names.
pub type Environment = Map<Text, Text>

// A setting for which two groups of builds have no value in common.
pub data Separator {
  name: Text,
  left: List<Text?>,  // Each group's values, with none for a builder that left the setting out.
  right: List<Text?>,
}

// Returns the likeliest causes first. Those have one value in each group, since a setting that
// varies within a group, as a host's name does, has already varied without changing the file.
pub fn separators(left: [Environment], right: [Environment]) -> List<Separator> {
  require left.size > 0 and right.size > 0
  claim every setting in result { separates(setting.name, left, right) }
  claim every name: Text {
    if separates(name, left, right) {
      any setting in result { setting.name == name }
    }
  }

  found = separating_names(left, right).map(name => {
    Separator { name, left: values_of(name, left), right: values_of(name, right) }
  })

  found.sorted_by(setting => setting.left.size + setting.right.size)
}

spec fn separates(name: Str, left: [Environment], right: [Environment]) -> Bool {
  every a in left {
    every b in right { a.get(name) != b.get(name) }
  }
}

fn separating_names(left: [Environment], right: [Environment]) -> List<Text> {
  require left.size > 0 and right.size > 0
  claim every name in result { separates(name, left, right) }
  claim every name: Text {
    if separates(name, left, right) { result.has(name) }
  }

  // Any other setting is left out by a builder in each group, so it can't separate them.
  names = left[0].keys() + right[0].keys().filter(name => not left[0].has(name))
  prove every name: Text {
    if left[0].get(name) != right[0].get(name) { names.has(name) }
  }

  names.filter(name => left.all(a => right.all(b => a.get(name) != b.get(name))))
}

fn values_of(name: Str, group: [Environment]) -> List<Text?> {
  var values = List<Text?>()
  for environment in group { values.push_unique(environment.get(name)) }
  values
}

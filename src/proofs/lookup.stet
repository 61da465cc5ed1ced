// Ties the lookup's stack of pending names, and its path so far, to the model's lists.
part of lookup

// The names that are left, in the order that they'll be resolved.
spec fn names_of(pending: [Pending]) -> [[u8]] {
  next = pending.last() else return []
  rest = names_of(pending[..pending.size - 1])
  if next is :name(name) { [name.bytes] + rest } else { rest }
}

proof fn names_of_joined(below: [Pending], above: [Pending]) {
  claim names_of(below + above) == names_of(above) + names_of(below)
}

proof fn names_of_reversed(pending: [Pending], names: [[u8]]) {
  require pending.size == names.size
  require every index in 0..names.size {
    pending[index] is :name(name) and name == names[names.size - 1 - index]
  }

  claim names_of(pending) == names

  if names.size > 0 { names_of_reversed(pending[..pending.size - 1], names[1..]) }
}

// Each name is a real folder in the one before it.
spec fn are_folders(stage: Stage, names: [[u8]]) -> Bool {
  (every name in names { name.size > 0 and not name.has('/') })
    and every count in 0..=names.size { entry_at(stage, path_of(names[..count])) == :folder }
}

proof fn parent_is_one_up(stage: Stage, names: [[u8]]) {
  require are_folders(stage, names)

  spec above = names[..max(names.size - 1, 0)]
  claim are_folders(stage, above)
  claim every path: Text {
    if path == path_of(names) { parent_of(path) == path_of(above) }
  }
}

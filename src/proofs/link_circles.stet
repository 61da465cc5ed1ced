// Shows that a link which is met again while it's still being resolved would make Linux give up.
//
// Resolving an open link takes at least one link more than resolving what's left of its target. If
// what's left begins with that link itself, no number of links is enough.
part of lookup

// Where one name takes a walk, and the names and the count of links that it adds.
spec data Move { folders: [[u8]], names: [[u8]], cost: Int }

// Returns none if the walk ends at this name.
spec fn move_by(stage: Stage, folders: [[u8]], name: [u8]) -> Move? {
  stay = Move { folders, names: [], cost: 0 }
  if name == "" or name == "." { return stay }
  if name == ".." {
    return Move { ..stay, folders: folders[..max(folders.size - 1, 0)] }
  }

  if system.unescaped_name(name).size > 255 { return none }
  match try entry_at(stage, path_of(folders + [name])) {
    :folder => Move { ..stay, folders: folders + [name] }
    :link(target) => Move {
      folders: if target.starts_with("/") { [] } else { folders },
      names: target.parts('/'),
      cost: 1,
    }
    else => none
  }
}

// Whether resolving these names takes more links than the budget.
spec fn runs_out(stage: Stage, folders: [[u8]], names: [[u8]], budget: Int) -> Bool {
  decreases (max(budget + 1, 0), names.size)

  if budget < 0 { return true }
  if names.size == 0 { return false }
  move = move_by(stage, folders, names[0]) else return false
  runs_out(stage, move.folders, move.names + names[1..], budget - move.cost)
}

proof fn more_names_run_out(
  stage: Stage,
  folders: [[u8]],
  names: [[u8]],
  more: [[u8]],
  budget: Int,
  less: Int,
) {
  require runs_out(stage, folders, names, budget), less <= budget
  decreases (max(budget + 1, 0), names.size)
  claim runs_out(stage, folders, names + more, less)

  if less >= 0 and move_by(stage, folders, names[0]) is some(move) {
    more_names_run_out(
      stage,
      move.folders,
      move.names + names[1..],
      more,
      budget - move.cost,
      less - move.cost,
    )
  }
}

proof fn running_out_fails(stage: Stage, folders: [[u8]], names: [[u8]], links: [[u8]]) {
  require links.size <= 40, runs_out(stage, folders, names, 40 - links.size)
  decreases (40 - links.size, names.size)
  claim walked(stage, folders, names, links).end == :failed(:too_many_links)

  if move_by(stage, folders, names[0]) is some(move) and links.size + move.cost <= 40 {
    after = if move.cost == 0 { links } else { links + [path_of(folders + [names[0]])] }
    running_out_fails(stage, move.folders, move.names + names[1..], after)
  }
}

spec fn link_runs_out(stage: Stage, link: [u8], budget: Int) -> Bool {
  names = link.parts('/')
  names.size >= 2 and runs_out(stage, names[1..names.size - 1], [names[names.size - 1]], budget)
}

proof fn path_splits(names: [[u8]]) {
  require names.size > 0, every name in names { not name.has('/') }
  claim path_of(names).parts('/') == [""] + names

  front = names[..names.size - 1]
  if names.size > 1 { path_splits(front) }
}

// Resolving the link takes more links than resolving these names does.
spec fn leads_to(stage: Stage, link: [u8], folders: [[u8]], names: [[u8]]) -> Bool {
  opaque

  every budget in -1..=40 {
    if runs_out(stage, folders, names, budget) { link_runs_out(stage, link, budget + 1) }
  }
}

// Each open link leads to the names that lie above its marker. `above` were taken off the top.
spec fn are_open(
  stage: Stage,
  links: [Text],
  folders: [[u8]],
  above: [[u8]],
  pending: [Pending],
) -> Bool {
  next = pending.last() else return links.size == 0
  below = pending[..pending.size - 1]
  if next is :name(name) {
    return are_open(stage, links, folders, above + [name.bytes], below)
  }

  link = links.last() else return false
  leads_to(stage, link, folders, above)
    and are_open(stage, links[..links.size - 1], folders, above, below)
}

proof fn stay_open(
  stage: Stage,
  links: [Text],
  folders: [[u8]],
  name: [u8],
  rest: [[u8]],
  pending: [Pending],
) {
  require are_open(stage, links, folders, [name] + rest, pending)
  decreases pending.size
  claim if move_by(stage, folders, name) is some(move) {
    are_open(stage, links, move.folders, move.names + rest, pending)
  }

  if move_by(stage, folders, name) is some(move) and pending.last() is some(next) {
    below = pending[..pending.size - 1]
    if next is :name(later) {
      stay_open(stage, links, folders, name, rest + [later.bytes], below)
    } else {
      stay_open(stage, links[..links.size - 1], folders, name, rest, below)
      prove every budget in -1..=40 {
        if runs_out(stage, move.folders, move.names + rest, budget) {
          runs_out(stage, folders, [name] + rest, budget)
        }
      } by {
        more_names_run_out(stage, move.folders, move.names + rest, [], budget, budget - move.cost)
      }
    }
  }
}

proof fn names_pushed(
  stage: Stage,
  links: [Text],
  folders: [[u8]],
  above: [[u8]],
  pending: [Pending],
  names: [Pending],
) {
  require every next in names { next is :name(_) }
  decreases names.size
  claim are_open(stage, links, folders, above, pending + names)
    == are_open(stage, links, folders, above + names_of(names), pending)

  if names.last() is some(:name(name)) {
    front = names[..names.size - 1]
    names_pushed(stage, links, folders, above + [name.bytes], pending, front)
  }
}

proof fn link_opens(stage: Stage, folders: [[u8]], name: [u8]) {
  require every part in folders + [name] { not part.has('/') }
  claim if move_by(stage, folders, name) is some(move) and move.cost == 1 {
    leads_to(stage, path_of(folders + [name]), move.folders, move.names)
  }

  claim every budget in -1..=41 {
    link_runs_out(stage, path_of(folders + [name]), budget)
      == runs_out(stage, folders, [name], budget)
  }

  path_splits(folders + [name])
  prove ([""] + (folders + [name]))[1..folders.size + 1] == folders
}

proof fn circle_runs_out(
  stage: Stage,
  links: [Text],
  folders: [[u8]],
  name: [u8],
  rest: [[u8]],
  pending: [Pending],
) {
  require every part in folders + [name] { not part.has('/') }
  require are_open(stage, links, folders, [name] + rest, pending)
  require any link in links { link == path_of(folders + [name]) }
  decreases pending.size
  claim runs_out(stage, folders, [name], 40)

  below = pending[..pending.size - 1]
  if pending[pending.size - 1] is :name(later) {
    circle_runs_out(stage, links, folders, name, rest + [later.bytes], below)
  } else if links[links.size - 1] == path_of(folders + [name]) {
    link_opens(stage, folders, name)
    never_enough(stage, folders, name, rest, 40)
  } else {
    circle_runs_out(stage, links[..links.size - 1], folders, name, rest, below)
  }
}

proof fn never_enough(stage: Stage, folders: [[u8]], name: [u8], rest: [[u8]], budget: Int) {
  require budget <= 40
  require every less in -1..=40 {
    if runs_out(stage, folders, [name] + rest, less) { runs_out(stage, folders, [name], less + 1) }
  }

  decreases max(budget + 1, 0)
  claim runs_out(stage, folders, [name], budget)

  if budget >= 0 {
    never_enough(stage, folders, name, rest, budget - 1)
    more_names_run_out(stage, folders, [name], rest, budget - 1, budget - 1)
  }
}

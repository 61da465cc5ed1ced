// Checks a file that a service is given: a script, or an environment file. Nothing executes it, so
// it only has to be there.
import ./chain { Chain, Obstacle, Step, Stop, are_true, stop_at, unknown }
import ./expansion { has_placeholder }
import ./linux_command { finds_script, is_there, leads_nowhere }
import ./lookup
import ./stage { Stage, name_of }

// Fails with a Stop.
pub fn check(stage: Stage, path: Str, edit chain: Chain) {
  claim succeeds == is_there(stage, path)
  claim (fails :doomed(_)) == leads_nowhere(stage, path)
  claim if are_true(stage, old chain.steps) { are_true(stage, chain.steps) }
  claim terminates

  if has_placeholder(path) { fail unknown(:placeholder, path) }

  found = lookup.visit(stage, path, edit chain.visited)
  chain.steps.append(found.links.map(link => Step.link(link)))
  match found.end {
    :found(_, :file(_)) => {}
    :found(other, _) => fail unknown(:not_file, other)
    else => {
      stop = stop_at(path, found.end)
      :doomed(obstacle) = stop else fail stop
      fail Stop.doomed(Obstacle { ..obstacle, is_given: true })
    }
  }
}

// Returns the path that the interpreter `word` opens, if it's given this one. node adds .js to a
// path that leads nowhere. A repair at either path could change the answer, so both are noted.
pub fn script_for(stage: Stage, word: Str, path: Str, edit visited: List<Text>) -> Text {
  claim is_there(stage, result) == finds_script(stage, word, path)
  claim result == path or is_there(stage, result)
  claim terminates

  if name_of(word) != "node" or has_placeholder(path) { return path }
  plain = lookup.visit(stage, path, edit visited)
  if plain.end is :found(_, _) | :unseen(_) { return path }

  longer = path + ".js"
  found = lookup.visit(stage, longer, edit visited)
  if found.end is :found(_, :file(_)) { longer } else { path }
}

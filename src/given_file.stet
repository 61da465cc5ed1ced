// Checks a file that a service is given: a script, or an environment file. Nothing executes it, so
// it only has to be there.
import ./chain { Chain, Obstacle, Step, Stop, stop_at, unknown }
import ./command { has_placeholder }
import ./lookup
import ./stage { Stage }

// Fails with a Stop.
pub fn check(stage: Stage, path: Str, edit chain: Chain) {
  if has_placeholder(path) { fail unknown(:placeholder, path) }

  found = lookup.resolve(stage, path)
  chain.steps.append(found.links.map(link => Step.link(link)))
  chain.visited.append(found.visited())
  match found.end {
    :found(_, :file(_)) => {}
    :found(other, _) => fail unknown(:not_file, other)
    else => {
      stop = stop_at(path, found.end)
      :doomed(obstacle) = stop else fail stop
      fail Stop.doomed(Obstacle { ..obstacle, is_given: true })
    }
  }
}

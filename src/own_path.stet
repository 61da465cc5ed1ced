// The PATH that a service sets for itself, which the stage may not settle.
//
// An unsettled PATH matters only if env searches it that far, and any `#!` line on the way may call
// env, or give it another PATH. So a command is followed with its PATH as that's written, just as a
// script is, and the report shows the whole search. `doubt_about` then says if that was a guess.
import ./chain { Chain, Doubt }
import ./expansion { has_placeholder }

pub type OwnPath = unset | set(Text) | unknown(Doubt)

// A PATH that's wholly unknown is written as the variable itself. That's what the report shows for
// it, and what `env PATH=$PATH` passes on.
pub const unexpanded = "$PATH"

pub fn OwnPath.as_written(self, search_path: Str) -> Text {
  match self {
    :unset => search_path
    :set(path) => path
    :unknown(_) => unexpanded
  }
}

// Returns why a chain that was followed with this PATH settles nothing, whichever way it ended.
pub fn OwnPath.doubt_about(self, chain: Chain) -> Doubt? {
  searched = try path_with_placeholder(chain)
  if self is :unknown(doubt) and searched == unexpanded { return doubt }
  Doubt { reason: :placeholder, subject: "PATH={searched}" }
}

// Returns a PATH that env searched as far as a folder with a placeholder. The steps leave out the
// folders that lack the command, so it's `visited` that shows how far the search got.
fn path_with_placeholder(chain: Chain) -> Text? {
  if not chain.visited.any(path => has_placeholder(path)) { return none }
  for step in chain.steps {
    if step is :search(_, search_path) and has_placeholder(search_path) { return search_path }
  }

  none
}

// Proposes repairs for a doomed script. A proposal is only a guess until a new prediction bears it
// out.
import ./chain { Chain, Obstacle }
import ./job { Job, predict, starts }
import ./repair { Action, Repair, repair_of }
import ./stage { Stage, with_repairs }

// Returns repairs that together get the script to start, in the order that its obstacles are met.
// Returns none if no such list was found, as when a repair uncovers something that can't be seen.
pub fn repairs_needed(stage: Stage, search_path: Str, job: Job) -> List<Repair>? {
  claim if result is some(repairs) { are_needed(stage, search_path, job, repairs) }

  // If clearing the obstacle that's reported is enough, that's all that it needs.
  spec first = obvious_repair(stage, predict(stage, search_path, job).stop)
  claim if first is some(repair) and starts_after(stage, search_path, job, [repair]) {
    result is some(repairs) and repairs == [repair]
  }

  var repairs = List<Repair>()
  loop {
    invariant if first is some(repair) and starts_after(stage, search_path, job, [repair]) {
      repairs.is_empty() or repairs == [repair] and not starts_after(stage, search_path, job, [])
    }

    prediction = predict(stage.after(repairs), search_path, job)
    stop = prediction.stop else return without_spares(stage, search_path, job, repairs)
    :doomed(obstacle) = stop else return none
    repair = try (repair_for(stage, obstacle) else last_resort(stage, prediction.chain))
    if repairs.has(repair) { return none }
    repairs.push(repair)
  }
}

spec fn obvious_repair(stage: Stage, stop: chain.Stop?) -> Repair? {
  if stop is some(:doomed(obstacle)) { repair_for(stage, obstacle) } else { none }
}

// The script starts after these repairs, and not if any one of them is left out.
pub spec fn are_needed(stage: Stage, search_path: Str, job: Job, repairs: [Repair]) -> Bool {
  starts_after(stage, search_path, job, repairs) and every index in 0..repairs.size {
    not starts_after(stage, search_path, job, repairs.without(index))
  }
}

pub spec fn starts_after(stage: Stage, search_path: Str, job: Job, repairs: [Repair]) -> Bool {
  stage.repairs.size + repairs.size <= 1 << 48
    and starts(with_repairs(stage, repairs), search_path, job)
}

// A later repair may make an earlier one pointless, as when it replaces the same file.
fn without_spares(
  stage: Stage,
  search_path: Str,
  job: Job,
  take repairs: List<Repair>,
) -> List<Repair> {
  proved require starts_after(stage, search_path, job, repairs)
  claim are_needed(stage, search_path, job, result)
  claim if are_needed(stage, search_path, job, old repairs) { result == old repairs }
  claim terminates

  // Dropping one may make another pointless that wasn't before, so each search starts again.
  while last_spare(stage, search_path, job, repairs) is some(index) { repairs.remove(index) }
  repairs
}

fn last_spare(stage: Stage, search_path: Str, job: Job, repairs: [Repair]) -> Size? {
  claim if result is some(index) {
    index < repairs.size and starts_after(stage, search_path, job, repairs.without(index))
  } else {
    every index in 0..repairs.size {
      not starts_after(stage, search_path, job, repairs.without(index))
    }
  }

  for index in reverse 0..repairs.size {
    fewer = repairs[..index] + repairs[index + 1..]
    if predict(stage.after(fewer), search_path, job).stop is none { return index }
  }

  none
}

pub fn repair_for(stage: Stage, obstacle: Obstacle) -> Repair? {
  action: Action = match obstacle.cause {
    :no_execute_bit => :make_executable
    :carriage_return => :convert_line_ends
    :misplaced_line => :trim_start
    :joined_words => :add_split
    :shell_words => :drop_argument
    :not_program | :bad_loader | :wrong_processor => :put_program
    :no_line | :blank_line | :long_line | :no_command | :unclosed_quote => :rewrite_line
    :circular_scripts | :too_many_scripts => :rewrite_line
    :missing | :missing_loader | :broken_link | :circular_links | :not_on_search_path => {
      filling: Action = if obstacle.is_given { :restore_file } else { :put_program }
      return repair_of(stage, filling, try obstacle.vacancy)
    }
    :missing_library => {
      return Repair { action: :add_library, path: try obstacle.vacancy, library: obstacle.subject }
    }
    // A new first line wouldn't be enough, since the whole file has to be saved again.
    :utf16 => return none
    // Other things may rely on what's in the way here, so it's left alone.
    :not_folder | :not_file | :name_too_long | :too_many_links => return none
    // No repair edits a unit.
    :relative_command | :missing_unit => return none
  }

  repair_of(stage, action, obstacle.subject)
}

// If the obstacle can't be cleared, the line that led to it can go another way.
fn last_resort(stage: Stage, chain: Chain) -> Repair? {
  :script(path, _) = try chain.steps.last_where(step => step is :script(_, _)) else return none
  repair_of(stage, :rewrite_line, path)
}

// Predicts whether a service will start, from its plan.
import ./chain { Chain, are_true, unknown }
import ./command
import ./expansion { has_wildcard }
import ./given_file
import ./launch { Prediction }
import ./linux_command { is_there, leads_nowhere }
import ./service_plan { Plan, RequiredFile }
import ./stage { Stage }

pub data Service { name: Text, plan: Plan }

// The chain is that of the first doomed file or command, or else of the first unknown one. If the
// service starts, it has all of the commands.
pub fn predict(stage: Stage, search_path: Str, service: Service) -> Prediction {
  claim (result.stop is none) == starts(stage, search_path, service)

  // One doomed file or command dooms it, whatever the others are.
  claim if service.plan is :run(files, commands, own_path) {
    (result.stop is some(:doomed(_)))
      == ((any file in files { is_missing(stage, file) }) or any each in commands {
        command.predict(stage, search_path, own_path, each).stop is some(:doomed(_))
      })
  }

  claim if service.plan is :run(_, _, _) { are_true(stage, result.chain.steps) }

  match service.plan {
    :run(files, commands, own_path) => combined(
      files.map(file => predict_file(stage, file))
        + commands.map(each => command.predict(stage, search_path, own_path, each))
    )
    :stopped(chain, stop) => Prediction { chain, stop }
  }
}

pub spec fn starts(stage: Stage, search_path: Str, service: Service) -> Bool {
  service.plan is :run(files, commands, own_path)
    and (every file in files { is_there(stage, file.path) and not has_wildcard(file.path) })
    and (every file in files { file.refusal is none })
    and every each in commands { command.starts(stage, search_path, own_path, each) }
}

spec fn is_missing(stage: Stage, file: RequiredFile) -> Bool {
  leads_nowhere(stage, file.path) and not has_wildcard(file.path)
}

// A file that's there is left out of the chain, as a loader that works is.
fn predict_file(stage: Stage, file: RequiredFile) -> Prediction {
  claim are_true(stage, result.chain.steps)

  var chain = Chain { steps: [:environment_file(file.origin, file.path)] }
  if has_wildcard(file.path) {
    return Prediction { chain, stop: unknown(:wildcard, file.path) }
  }

  given_file.check(stage, file.path, edit chain) catch stop { return Prediction { chain, stop } }
  if file.refusal is some(doubt) { return Prediction { chain, stop: :unknown(doubt) } }
  Prediction { chain: Chain { visited: chain.visited }, stop: none }
}

fn combined(predictions: [Prediction]) -> Prediction {
  claim (result.stop is none) == predictions.all(prediction => prediction.stop is none)
  claim (result.stop is some(:doomed(_)))
    == predictions.any(prediction => prediction.stop is some(:doomed(_)))
  claim every step in result.chain.steps {
    any prediction in predictions { prediction.chain.steps.has(step) }
  }

  visited = predictions.flat_map(prediction => prediction.chain.visited)
  shown = predictions.first_where(prediction => prediction.is_doomed())
    else predictions.first_where(prediction => prediction.stop is not none)
  steps = shown?.chain.steps else predictions.flat_map(prediction => prediction.chain.steps)
  Prediction { chain: Chain { steps, visited }, stop: shown?.stop }
}

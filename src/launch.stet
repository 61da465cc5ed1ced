// Predicts whether one script will start.
import ./chain { Chain, Stop, doomed }
import ./kernel
import ./stage { Stage }

// The script starts if there's no `stop`.
pub data Prediction { chain: Chain, stop: Stop? }

pub fn predict(stage: Stage, script: Str) -> Prediction {
  var chain = Chain {}
  launch(stage, script, edit chain) catch stop { return Prediction { chain, stop } }
  Prediction { chain, stop: none }
}

fn launch(stage: Stage, script: Str, edit chain: Chain) {
  // The kernel passes a carriage return on in an argument, and the interpreter then rejects it.
  for file in kernel.execute(stage, script, edit chain) {
    if file.line?.argument is some(argument) and argument.has('\r') {
      fail doomed(:carriage_return, file.path)
    }
  }
}

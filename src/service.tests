import ./chain { doomed }
import ./service_plan { plan }
import ./staging { program }
import ./unit_file { Origin }

fn prediction(lines: [Str]) -> Prediction {
  staged = staging.stage_of([("/ok", program())])
  predict(staged, "/", Service { name: "a.service", plan: plan(lines) })
}

fn Prediction.words(self) -> List<Text> {
  @chain.steps.filter_map(step => if step is :command(_, word) { copy word } else { none })
}

test "the first doomed command is shown, or else the first unknown one, or else all" {
  doomed_one = prediction(["ExecStart=/run/a ; /ok ; /b ; /c"])
  expect (doomed_one.words(), doomed_one.stop) == (["/b"], doomed(:missing, "/b", "/b"))

  unknown_one = prediction(["ExecStart=/ok ; /run/a ; /%i"])
  expect (unknown_one.words(), unknown_one.stop) == (["/run/a"], unknown(:filled_at_boot, "/run"))

  fine = prediction(["ExecStart=/ok", "ExecStartPre=ok"])
  expect fine.words() == ["ok", "/ok"] and fine.stop is none
}

test "a command with a quote that's never closed is unknown" {
  line = each(`ExecStart="/ok`, "ExecStart=/ok it's", "ExecStart=sh /gone '", "ExecStart=/ok ; '")
  expect prediction([line]).stop == unknown(:unit_syntax, "/unit")
}

test "an environment file needn't be there if it's marked -, is relative or is /dev/null" {
  file = each("-/gone", "-/run/a", "-/%i", "-/", "gone", "gone/%i", "/dev/null", "/ok")
  result = prediction(["EnvironmentFile={file}", "ExecStart=/ok"])
  expect result.stop is none and result.chain.steps is [:command(_, _), :program(_)]
}

test "one that the stage can't settle makes the service unknown, unless something dooms it" {
  (file, stop) = each(
    ("/run/a", unknown(:filled_at_boot, "/run")),
    ("/etc/%i", unknown(:placeholder, "/etc/%i")),
    ("%E/a", unknown(:placeholder, "%E/a")),
    ("/o*", unknown(:wildcard, "/o*")),
    ("/", unknown(:not_file, "/")),
  )
  expect prediction(["EnvironmentFile={file}", "ExecStart=/ok"]).stop == stop
  expect prediction(["EnvironmentFile={file}", "ExecStart=/b"]).stop == doomed(:missing, "/b", "/b")
}

test "the first missing environment file is shown, before any command" {
  files = ["/run/a", "/ok", "/b", "/c"].map(file => "EnvironmentFile={file}").join("\n")
  result = prediction(["ExecCondition=/gone", "ExecStart=/ok", files])
  expect result.chain.steps == [:environment_file(Origin { file: "/unit", line: 6 }, "/b")]
  expect result.stop is some(:doomed(obstacle)) and obstacle.subject == "/b"
}

// What the report counts as one script.
import ./launch { Prediction }
import ./linux_start
import ./service { Service }
import ./stage { Stage }

pub type Job = script(Text) | service(Frozen<Service>)

pub fn Job.name(self) -> Str {
  match self {
    :script(path) => path
    :service(unit) => unit.name
  }
}

pub fn predict(stage: Stage, search_path: Str, job: Job) -> Prediction {
  claim (result.stop is none) == starts(stage, search_path, job)
  claim if job is :script(path) { result == launch.predict(stage, search_path, path) }

  match job {
    :script(path) => launch.predict(stage, search_path, path)
    :service(unit) => service.predict(stage, search_path, unit)
  }
}

pub spec fn starts(stage: Stage, search_path: Str, job: Job) -> Bool {
  match job {
    :script(path) => linux_start.starts(stage, search_path, path)
    :service(unit) => service.starts(stage, search_path, unit)
  }
}

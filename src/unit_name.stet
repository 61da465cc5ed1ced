// The parts of a unit's name. `getty@tty1.service` is an instance of the template `getty@.service`.

pub fn kind_of(name: Str) -> Str { name.cut_last('.').1 else "" }

pub fn is_service(name: Str) -> Bool { name.ends_with(".service") }

pub fn stem_of(name: Str) -> Str { name.cut_last('.').0 }

pub fn instance_of(name: Str) -> Str? {
  instance = try stem_of(name).cut('@').1
  if instance.is_empty() { none } else { instance }
}

pub fn template_of(name: Str) -> Text? {
  _ = try instance_of(name)
  "{name.cut('@').0}@.{kind_of(name)}"
}

// Any name but a template's stays as it is.
pub fn with_instance(name: Str, instance: Str) -> Text {
  (prefix, some("")) = stem_of(name).cut('@') else return name
  "{prefix}@{instance}.{kind_of(name)}"
}

expect instance_of("a.b@c.d@e.service") == "c.d@e"
expect template_of("a.b@c.d@e.service") == "a.b@.service"
expect template_of(each("a.service", "a@.service", "a")) is none
expect with_instance("a@.target", "b") == "a@b.target"
expect with_instance("a@c.target", "b") == "a@c.target"
expect with_instance("a.target", "b") == "a.target"

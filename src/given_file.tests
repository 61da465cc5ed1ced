import ./chain { Cause }
import ./kernel
import ./lookup { Link }
import ./remedy { repair_for }
import ./repair { Repair }
import ./staging { link, script, stage_of, unreadable, without_execute_bit }

fn staged() -> Stage {
  stage_of([
    ("/opt/text", without_execute_bit(script("echo hi\r\n"))),
    ("/opt/secret", without_execute_bit(unreadable())),
    ("/opt/pipe", :special),
    ("/locked", :unseen),
    ("/current", link("opt")),
    ("/broken", link("opt/v2/app")),
    ("/x", link("y")),
    ("/y", link("x")),
  ])
}

fn stop_for(path: Str, repairs: [Repair] = []) -> Stop? {
  var chain = Chain {}
  check(staged().after(repairs), path, edit chain) catch stop { return stop }
  none
}

test "any file will do, whatever it holds" {
  expect stop_for(each("/opt/text", "/opt/secret", "/../current/text")) is none
}

test "anything else is unknown, as is a path that the stage can't settle" {
  expect stop_for("/current") == unknown(:not_file, "/opt")
  expect stop_for("/opt/pipe") == unknown(:not_file, "/opt/pipe")
  expect stop_for("/run/app") == unknown(:filled_at_boot, "/run")
  expect stop_for("/locked/app") == unknown(:unreadable, "/locked")

  path = each("/opt/%i/app", "/opt/$APP")
  expect stop_for(path) == unknown(:placeholder, path)
}

test "a path that leads nowhere has the obstacle that a command would" {
  (path, cause) = each(
    ("/gone", Cause.missing),
    ("/opt/t*", Cause.missing),
    ("/broken", Cause.broken_link),
    ("/opt/text/", Cause.not_folder),
    ("/y", Cause.circular_links),
    ("/" + "a".repeat(256), Cause.name_too_long),
  )
  some(:doomed(obstacle)) = stop_for(path) else panic("the path leads nowhere")
  expect obstacle.cause == cause

  var chain = Chain {}
  as_command = Stop.doomed(Obstacle { ..obstacle, is_given: false })
  expect kernel.execute(staged(), path, edit chain) fails stop and stop == as_command
}

test "the chain gains the links on the way" {
  var chain = Chain {}
  check(staged(), "/current/text", edit chain)
  expect chain.steps == [:link(Link { path: "/current", target: "opt" })]
}

fn repair_at(path: Str) -> Repair? {
  some(:doomed(obstacle)) = stop_for(path) else panic("the path leads nowhere")
  repair_for(staged(), obstacle)
}

test "a file is restored where the links lead, if one could go there" {
  (path, place) = each(("/current/app", "/opt/app"), ("/broken", "/opt/v2/app"), ("/y", "/x"))
  restore = Repair { action: :restore_file, path: place }
  expect repair_at(path) == restore
  expect stop_for(path, [restore]) is none
  expect repair_at(each("/opt/text/app", "/gone/", "/gone/../opt/text")) is none
}

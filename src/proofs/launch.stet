// Ties launch's loop to the model's turns.
part of launch

spec fn start_of(call: EnvCall) -> EnvStart {
  EnvStart {
    script: call.script,
    words: call.words,
    search_path: call.search_path,
    is_busybox: call.is_busybox,
  }
}

spec fn next_of(call: EnvCall?) -> Next {
  if call is some(made) { :env(start_of(made)) } else { :started }
}

// A start that has ended stays as it is.
proof fn end_is_final(stage: Stage, search_path: [u8], script: [u8], end: Int, turns: Int) {
  require 0 <= end <= turns, progress(stage, search_path, script, end).next is not :env(_)
  decreases turns
  claim progress(stage, search_path, script, turns) == progress(stage, search_path, script, end)

  if end < turns { end_is_final(stage, search_path, script, end, turns - 1) }
}

proof fn end_decides(stage: Stage, search_path: [u8], script: [u8], end: Int) {
  spec last = progress(stage, search_path, script, end)

  require end >= 0, last.next is not :env(_)

  claim starts(stage, search_path, script) == (last.next is :started)
  claim meets_unseen(stage, search_path, script) == (last.next is :unseen)

  prove every turns: Turns {
    next = progress(stage, search_path, script, turns.count).next
    next is :env(_) or next == last.next
  } by {
    count = max(turns.count, 0)

    // Whichever of the two comes first is final, so they agree.
    if count <= end {
      end_is_final(stage, search_path, script, count, end)
    } else {
      end_is_final(stage, search_path, script, end, count)
    }
  }
}

proof fn ends_at(stage: Stage, search_path: Str, script: Str, turns: Int) {
  spec end = progress(stage, search_path, script, turns)

  require turns >= 0

  claim if end.next is not :env(_) {
    starts(stage, search_path, script) == (end.next is :started)
      and meets_unseen(stage, search_path, script) == (end.next is :unseen)
  }

  claim progress(stage, search_path, script, Turns { count: turns }.count) == end

  if end.next is not :env(_) { end_decides(stage, search_path, script, turns) }
}

// Once a start of env comes round again, each later one repeats an earlier one.
proof fn circle_repeats(
  stage: Stage,
  search_path: [u8],
  script: [u8],
  first: Int,
  again: Int,
  turns: Int,
) {
  require 0 <= first < again <= turns
  require progress(stage, search_path, script, first).next
    == progress(stage, search_path, script, again).next
  decreases turns
  claim progress(stage, search_path, script, turns).next
    == progress(stage, search_path, script, turns - again + first).next

  if again < turns {
    circle_repeats(stage, search_path, script, first, again, turns - 1)
  }
}

proof fn circle_goes_on(
  stage: Stage,
  search_path: [u8],
  script: [u8],
  first: Int,
  again: Int,
  turns: Int,
) {
  require 0 <= first < again, progress(stage, search_path, script, again).next is :env(_)
  require progress(stage, search_path, script, first).next
    == progress(stage, search_path, script, again).next
  decreases max(turns, 0)
  claim progress(stage, search_path, script, turns).next is :env(_)

  if turns > again {
    circle_repeats(stage, search_path, script, first, again, turns)
    circle_goes_on(stage, search_path, script, first, again, turns - again + first)
  } else if progress(stage, search_path, script, turns).next is not :env(_) {
    end_is_final(stage, search_path, script, max(turns, 0), again)
  }
}

// Predicts whether the loader will have a program's shared libraries. The stage can't settle where
// it will look, so a library counts wherever it is.
part proofs/libraries

import ./chain { Chain, Doubt, Step, Stop, are_true, doomed, doubt_at, error_for, trail_of }
import ./elf { Machine, Program }
import ./linux_libraries {
  Supply, covers, is_added, is_hidden, is_place_for, is_present, is_supplied, is_whole, library_at,
  library_error, may_be_hidden,
}
import ./lookup
import ./stage { Stage, libraries_in, name_of }

// A program or a library, at the path where it was found, and the libraries that it names.
data Binary { path: Text, needs: List<Text> }

// What the stage has by one name. There's a `doubt` if something unseen could be another copy.
data Offer { copies: List<Binary> = [], doubt: Doubt? = none }

type Offers = Map<Text, Offer>

// Fails with a Stop. Libraries that are there are left out of the chain, as a loader that works is.
pub fn check(stage: Stage, path: Str, program: Program, edit chain: Chain) {
  claim if succeeds {
    library_error(stage, program) is none and chain.steps == old chain.steps
  }

  claim if fails stop {
    library_error(stage, program) is some(error) and error_for(stop) == error
  }

  claim (old chain.steps).is_prefix_of(chain.steps)
  claim trail_of(chain.steps) == trail_of(old chain.steps)
  claim if are_true(stage, old chain.steps) { are_true(stage, chain.steps) }

  // However the search goes, it never passes a program that names a library which is nowhere.
  claim if succeeds and stage.repairs.is_empty() {
    every name in program.libraries {
      name.has('/') or any staged, _ in stage.entries { name_of(staged) == name }
    }
  }

  claim terminates

  offers = gather_offers(stage, program, edit chain.visited)
  unsure = unmet_names(offers, is_hopeful: false)
  proof unmet_decides(stage, program, offers, unsure, false)
  if not program.libraries.any(name => unsure.has(name)) { return }

  // One library that's surely missing settles it, whatever the others may be.
  start = Binary { path, needs: program.libraries }
  missing = unmet_names(offers, is_hopeful: true)
  proof unmet_decides(stage, program, offers, missing, true)
  if program.libraries.any(name => missing.has(name)) {
    name = trace_blame(start, offers, missing, Set(), edit chain.steps)
    fail doomed(:missing_library, name, vacancy(stage, name))
  }

  name = trace_blame(start, offers, unsure, missing, edit chain.steps)
  fail Stop.unknown(offers[name].doubt else panic("only a doubt can make a name unsure"))
}

// Returns where a library by this name would go. One that's named by a path replaces any file
// there.
fn vacancy(stage: Stage, name: Str) -> Text? {
  if not name.has('/') { return name }
  end = lookup.resolve(stage, name).end
  if end is :found(path, :file(_)) { path } else { end.vacancy() }
}

// Looks for each library that the program names, and each that any copy of those names.
fn gather_offers(stage: Stage, program: Program, edit visited: List<Text>) -> Offers {
  claim are_offers_for(stage, program, result)
  claim terminates

  var offers = Offers(), pending = copy program.libraries
  spec possible = program.libraries + staged_needs(stage)
  while pending.pop() is some(name) {
    decreases (possible.size - offers.size, pending.size)
    invariant every done, offer in offers { is_offer_for(stage, program.machine, done, offer) }
    invariant are_in_hand(program.libraries, offers, pending)
    invariant every _, offer in offers {
      every found in offer.copies { are_in_hand(found.needs, offers, pending) }
    }

    // No name is looked for twice, and the stage holds only so many, so the loop ends.
    invariant every waiting in pending { possible.has(waiting) }
    invariant every done, _ in offers { possible.has(done) }
    invariant offers.size <= possible.size

    if offers.has(name) { continue }

    offer = look_for(stage, program.machine, name, edit visited)
    proof needs_are_staged(stage, program.machine, name, offer)
    pending.append(offer.copies.flat_map(found => found.needs))
    offers[name] = offer
    proof pigeonhole(offers.keys(), done => done, possible)
  }

  offers
}

fn look_for(stage: Stage, machine: Machine?, name: Str, edit visited: List<Text>) -> Offer {
  claim is_offer_for(stage, machine, name, result)

  var offer = Offer {}
  is_path = name.has('/')
  paths: List<Text> = if is_path { [name] } else { stage.paths_named(name) }
  proof places_are_named(stage, name, paths)
  for done, path in paths {
    invariant every known in offer.copies { is_copy(stage, machine, name, known) }
    invariant every earlier in paths[..done] { is_offered(stage, machine, earlier, offer) }
    invariant (offer.doubt is not none)
      == any earlier in paths[..done] { is_hidden(stage, earlier) }

    found = lookup.visit(stage, path, edit visited)
    match found.end {
      :found(target, :file(file)) => {
        if file.content is :unreadable { offer.doubt = doubt_at(target) }
        if file.content is :program(library) and library.is_library and library.suits(machine) {
          offer.copies.push(Binary { path, needs: library.libraries })
        }
      }
      :unseen(target) => offer.doubt = doubt_at(target)
      else => {}
    }
  }

  if not is_path {
    visited.push(name)
    if stage.repairs.any(repair => repair.action == :add_library and repair.path == name) {
      offer.copies.push(Binary { path: name, needs: [] })
    }

    if offer.doubt is none { offer.doubt = stage.hidden_path().map(doubt_at) }
  }

  offer
}

// Libraries may need each other, so each name counts as met until all of its copies are ruled out.
// Returns the names in the order that they were. If `is_hopeful`, one that's in doubt never is.
fn unmet_names(offers: Offers, is_hopeful: Bool) -> Set<Text> {
  claim are_unmet(offers, result, is_hopeful)
  claim terminates

  var unmet = Set<Text>()
  names = offers.keys()
  loop {
    decreases offers.size - unmet.size

    // No supply of libraries could have had a name that's been ruled out.
    invariant are_ruled_out(offers, unmet, is_hopeful)

    size_before = unmet.size

    // What a library needs was mostly gathered after it, so this order takes few passes.
    for at, name in reverse names {
      invariant are_ruled_out(offers, unmet, is_hopeful)
      invariant unmet.size >= size_before
      invariant if unmet.size == size_before {
        every done in names[at..] {
          unmet.has(done) or can_be_met(offers[done], unmet, is_hopeful)
        }
      }

      if not offers[name].is_met(unmet, is_hopeful) { unmet.add(name) }
    }

    proof pigeonhole(unmet.keys(), name => name, names)
    if unmet.size == size_before { return unmet }
  }
}

fn Offer.is_met(self, unmet: Set<Text>, is_hopeful: Bool) -> Bool {
  claim result == can_be_met(self, unmet, is_hopeful)

  is_hopeful and @doubt is not none or @copies.any(found => not found.needs_any(unmet))
}

fn Binary.needs_any(self, names: Set<Text>) -> Bool { @needs.any(name => names.has(name)) }

// Adds a step for each need from the program to a name that's unmet in its own right, and returns
// that name. It leaves out the copies that need something `hopeless`.
fn trace_blame(
  program: Binary,
  offers: Offers,
  unmet: Set<Text>,
  hopeless: Set<Text>,
  edit steps: List<Step>,
) -> Text {
  claim adds_only_libraries(old steps, steps)
  claim terminates

  var need = first_need([program], unmet, unmet.size, hopeless) else panic("the program lacks one")
  loop {
    decreases need.position

    name = unmet.key_at(need.position)
    steps.push(:library(need.needed_by, name))
    need = first_need(offers[name].copies, unmet, need.position, hopeless) else return name
  }
}

// `position` is that of the name among the unmet ones.
data Need { needed_by: Text, position: Size }

// Only a name that was ruled out `before` another can be the reason for it. That keeps the blame
// from going round a circle.
fn first_need(copies: [Binary], unmet: Set<Text>, before: Size, hopeless: Set<Text>) -> Need? {
  claim if result is some(need) { need.position < before }

  for found in copies {
    if found.needs_any(hopeless) { continue }
    for name in found.needs {
      if unmet.position(name) is some(position) and position < before {
        return Need { needed_by: found.path, position }
      }
    }
  }

  none
}

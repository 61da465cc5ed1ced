// Ties the offers, and the names that they leave unmet, to the model's supplies.
part of libraries

// The offer has just the libraries that the stage has by that name.
spec fn is_offer_for(stage: Stage, machine: Machine?, name: Str, offer: Offer) -> Bool {
  (every found in offer.copies { is_copy(stage, machine, name, found) })
    and (every path: Text {
      if is_place_for(stage, name, path) { is_offered(stage, machine, path, offer) }
    })
    and (not is_added(stage, name) or any found in offer.copies { found.needs.is_empty() })
    and (offer.doubt is not none) == may_be_hidden(stage, name)
}

spec fn is_copy(stage: Stage, machine: Machine?, name: Str, found: Binary) -> Bool {
  if is_added(stage, name) and found.needs.is_empty() { return true }
  is_place_for(stage, name, found.path)
    and library_at(stage, machine, found.path) is some(library)
    and found.needs == library.libraries
}

spec fn is_offered(stage: Stage, machine: Machine?, path: Str, offer: Offer) -> Bool {
  library = library_at(stage, machine, path) else return true
  any found in offer.copies { found.needs == library.libraries }
}

proof fn places_are_named(stage: Stage, name: Str, paths: [Text]) {
  require if name.has('/') {
    paths.size == 1 and paths[0] == name
  } else {
    every path: Text {
      paths.has(path)
        == (name_of(path) == name
          and (stage.entries.has(path) or any repair in stage.repairs { repair.path == path }))
    }
  }

  claim every path: Text { paths.has(path) == is_place_for(stage, name, path) }
}

spec fn staged_needs(stage: Stage) -> [Text] {
  opaque

  stage.entries.values().flat_map(entry => libraries_in(entry))
}

proof fn needs_are_staged(stage: Stage, machine: Machine?, name: Str, offer: Offer) {
  require is_offer_for(stage, machine, name, offer)
  claim every found in offer.copies {
    every need in found.needs { staged_needs(stage).has(need) }
  }
}

spec fn are_in_hand(names: [Text], offers: Offers, pending: [Text]) -> Bool {
  every name in names { offers.has(name) or pending.has(name) }
}

// There's an offer for each name that the program or any copy needs.
spec fn are_offers_for(stage: Stage, program: Program, offers: Offers) -> Bool {
  (every name in program.libraries { offers.has(name) })
    and (every name, offer in offers { is_offer_for(stage, program.machine, name, offer) })
    and every _, offer in offers {
      every found in offer.copies {
        every name in found.needs { offers.has(name) }
      }
    }
}

spec fn is_served(offer: Offer, supply: Supply, is_hopeful: Bool) -> Bool {
  is_hopeful and offer.doubt is not none or any found in offer.copies {
    every name in found.needs { supply.names.has(name) }
  }
}

spec fn is_closed(offers: Offers, supply: Supply, is_hopeful: Bool) -> Bool {
  every name, offer in offers {
    if supply.names.has(name) { is_served(offer, supply, is_hopeful) }
  }
}

spec fn are_ruled_out(offers: Offers, unmet: Set<Text>, is_hopeful: Bool) -> Bool {
  every supply: Supply {
    if is_closed(offers, supply, is_hopeful) {
      every name in unmet { not supply.names.has(name) }
    }
  }
}

spec fn can_be_met(offer: Offer, unmet: Set<Text>, is_hopeful: Bool) -> Bool {
  is_hopeful and offer.doubt is not none or any found in offer.copies {
    every name in found.needs { not unmet.has(name) }
  }
}

// No supply could have an unmet name, and the other names are met without them.
spec fn are_unmet(offers: Offers, unmet: Set<Text>, is_hopeful: Bool) -> Bool {
  are_ruled_out(offers, unmet, is_hopeful)
    and every name, offer in offers { unmet.has(name) or can_be_met(offer, unmet, is_hopeful) }
}

proof fn unmet_decides(
  stage: Stage,
  program: Program,
  offers: Offers,
  unmet: Set<Text>,
  is_hopeful: Bool,
) {
  require are_offers_for(stage, program, offers), are_unmet(offers, unmet, is_hopeful)
  claim is_supplied(stage, program, is_hopeful)
    == every name in program.libraries { not unmet.has(name) }

  spec rest = Supply { names: offers.keys().filter(name => not unmet.has(name)) }
  prove every name: Text {
    rest.names.has(name) == (offers.has(name) and not unmet.has(name))
  }

  prove is_whole(stage, program.machine, rest, is_hopeful)
  prove every supply: Supply {
    if is_whole(stage, program.machine, supply, is_hopeful) {
      is_closed(offers, supply, is_hopeful)
    }
  }
}

spec fn adds_only_libraries(before: [Step], after: [Step]) -> Bool {
  before.is_prefix_of(after) and every step in after[before.size..] { step is :library(_, _) }
}

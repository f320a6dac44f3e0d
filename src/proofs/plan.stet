// What the proofs of a plan keep track of. A name is settled only if it sounds like none that's
// settled already, so each that's clear of the others stays clear.
part of plan

spec fn Names.has(self, name: Str) -> Bool {
  any item in @settled.added { item.name == name }
}

spec fn Names.is_apart(self, name: Str) -> Bool {
  every item in @settled.added {
    item.name == name or not @vocabulary.sounds_alike(name, item.name)
  }
}

spec fn Names.is_clear(self, name: Str) -> Bool {
  @has(name) and @is_apart(name) and is_sayable(name, @vocabulary, @beside_go)
}

spec fn Names.follows(self, earlier: Names) -> Bool {
  identical(@vocabulary, earlier.vocabulary)
    and identical(@availability.reserved, earlier.availability.reserved)
    and identical(@availability.databases, earlier.availability.databases)
    and identical(@availability.mentioned_stems, earlier.availability.mentioned_stems)
    and @beside_go == earlier.beside_go
    and (every name in earlier.availability.used { @availability.used.has(name) })
    and (every name: Text {
      if earlier.has(name) { @has(name) }
    })
    and every name: Text {
      if earlier.is_clear(name) { @is_clear(name) }
    }
}

spec fn Names.gave(self, entry: Entry, name: Str) -> Bool {
  @is_clear(name)
    and @availability.used.has(name)
    and is_free(entry, name, @availability, @beside_go)
}

spec fn Names.gave_all(self, changes: [Change], earlier: Names) -> Bool {
  changes.all_distinct(change => change.new_name) and every change in changes {
    @gave(change.entry, change.new_name) and not earlier.availability.used.has(change.new_name)
  }
}

proof fn gives_both(earlier: Names, names: Names, later: [Change], first: [Change]) {
  require names.follows(earlier)
  require every change in first { earlier.gave(change.entry, change.new_name) }
  require every change in later { names.gave(change.entry, change.new_name) }
  claim every change in later + first { names.gave(change.entry, change.new_name) }
}

proof fn gives_no_namesake(
  at_first: Names,
  names: Names,
  entries: [Entry],
  reserved: Set<Text>,
  changes: [Change],
) {
  require knows_folder(at_first.availability, entries, reserved), names.follows(at_first)
  require every change in changes { names.gave(change.entry, change.new_name) }
  claim every change in changes {
    every entry in entries {
      if entry.is_mentioned {
        words.cut_extension(change.new_name).0 != words.cut_extension(entry.name).0
      }
    }
  }
}

spec fn Names.has_dealt_with(self, entry: Entry, winners: [Change], losers: [Loser]) -> Bool {
  @is_clear(entry.name) or is_changed(entry, winners) or any loser in losers { loser.0 == entry }
}

spec fn Names.adds_only(self, name: Str, earlier: Names) -> Bool {
  every other: Text {
    if @has(other) { other == name or earlier.has(other) }
  }
}

spec fn Names.can_keep(self, entries: [Entry]) -> Bool {
  every entry in entries {
    @is_apart(entry.name)
      and is_sayable(entry.name, @vocabulary, @beside_go)
      and every other in entries {
        other.name == entry.name or not @vocabulary.sounds_alike(entry.name, other.name)
      }
  }
}

proof fn keeps_the_rest(earlier: Names, names: Names, entries: [Entry], kept: Entry) {
  require earlier.can_keep(entries), entries.has(kept)
  require names.follows(earlier), names.adds_only(kept.name, earlier)
  claim names.can_keep(entries)

  prove every item in names.settled.added { names.has(item.name) }
}

spec fn Names.has_useful_link(self, entry: Entry, entries: [Entry]) -> Bool {
  any link in entries {
    is_visible_link(link, entry)
      and (link.standing is not :off_limits
        or (is_sayable(link.name, @vocabulary, @beside_go) and @is_apart(link.name)))
  }
}

spec fn Names.has_candidates(self, entries: [Entry], candidates: [Entry]) -> Bool {
  (every entry in candidates { entries.has(entry) }) and every entry in entries {
    candidates.has(entry)
      == (entry.standing is :free
        or (entry.standing is :needed(_) and not @has_useful_link(entry, entries)))
  }
}

proof fn keeps_a_finished_folder(names: Names, entries: [Entry], candidates: [Entry]) {
  require is_finished(entries, names.vocabulary), names.has_candidates(entries, candidates)
  require names.beside_go == are_beside_go(entries)
  require every name: Text {
    if names.has(name) {
      any entry in entries { entry.name == name }
    }
  }

  claim names.can_keep(candidates)

  prove every item in names.settled.added { names.has(item.name) }

  prove every entry in candidates { is_good(entry.name, entries, names.vocabulary) } by {
    prove is_done(entry, entries, names.vocabulary)
  }
}

spec fn Names.leaves_done(self, entry: Entry, entries: [Entry], changes: [Change]) -> Bool {
  entry.standing is :off_limits
    or @is_clear(entry.name)
    or is_changed(entry, changes)
    or (entry.standing is :needed(_) and any link in entries {
      is_visible_link(link, entry) and (link.standing is not :off_limits or @is_clear(link.name))
    })
}

proof fn settles_the_folder(
  at_first: Names,
  names: Names,
  entries: [Entry],
  candidates: [Entry],
  changes: [Change],
) {
  require names.follows(at_first), at_first.has_candidates(entries, candidates)
  require every entry in entries { entry.standing is :free or at_first.has(entry.name) }
  require names.beside_go == are_beside_go(entries)
  require every change in changes {
    entries.has(change.entry) and names.gave(change.entry, change.new_name)
  }

  require every entry in candidates { names.is_clear(entry.name) or is_changed(entry, changes) }
  claim every other: Text {
    if is_there_after(other, entries, changes) { names.has(other) }
  }

  claim every later: List<Entry> {
    if is_outcome(later, entries, changes) { is_finished(later, names.vocabulary) }
  }

  prove every later: List<Entry> {
    if is_outcome(later, entries, changes) { is_finished(later, names.vocabulary) }
  } by {
    finishes_the_folder(names, entries, changes, later)
  }
}

proof fn finishes_the_folder(names: Names, entries: [Entry], changes: [Change], later: [Entry]) {
  require is_outcome(later, entries, changes)
  require names.beside_go == are_beside_go(entries)
  require every change in changes {
    entries.has(change.entry) and names.gave(change.entry, change.new_name)
  }

  require every entry in entries { names.leaves_done(entry, entries, changes) }
  require every other: Text {
    if is_there_after(other, entries, changes) { names.has(other) }
  }

  claim is_finished(later, names.vocabulary)

  spec vocabulary = names.vocabulary
  prove are_beside_go(later) == are_beside_go(entries)
  prove every now in later { is_there_after(now.name, entries, changes) }
  prove every now in later {
    if names.is_clear(now.name) { is_good(now.name, later, vocabulary) }
  }

  prove every now in later { is_done(now, later, vocabulary) } by {
    if entries.first_where(was => stays(was, changes) and is_still(now, was)) is some(was) {
      prove every change in changes {
        if change.entry == was { is_done(now, later, vocabulary) }
      }

      prove every link in entries {
        if was.standing is :needed(_)
            and is_visible_link(link, was)
            and (link.standing is not :off_limits or names.is_clear(link.name)) {
          is_done(now, later, vocabulary)
        }
      } by {
        if not stays(link, changes) {
          prove every change in changes {
            if change.entry == link { is_done(now, later, vocabulary) }
          } by {
            prove any made in later { is_made_by(made, change) }
          }
        }
      }
    }
  }
}

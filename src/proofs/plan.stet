// What the proofs of a plan keep track of. A name is settled only if it sounds like none that's
// settled already, so each that's clear of the others stays clear.
part of plan

spec fn Names.has(self, name: Str) -> Bool {
  any item in @settled.added { item.name == name }
}

spec fn Names.is_apart(self, name: Str) -> Bool {
  every item in @settled.added {
    item.name == name or not @vocabulary.sounds_alike(name, item.name)
  }
}

spec fn Names.is_clear(self, name: Str) -> Bool {
  @has(name) and @is_apart(name) and is_sayable(name, @vocabulary)
}

spec fn Names.follows(self, earlier: Names) -> Bool {
  identical(@vocabulary, earlier.vocabulary)
    and identical(@reserved, earlier.reserved)
    and (every name in earlier.spellings { @spellings.has(name) })
    and (every name: Text {
      if earlier.has(name) { @has(name) }
    })
    and every name: Text {
      if earlier.is_clear(name) { @is_clear(name) }
    }
}

spec fn Names.gave(self, entry: Entry, name: Str) -> Bool {
  @is_clear(name)
    and @spellings.has(name)
    and not @reserved.has(name)
    and leaves_go_as_it_is(entry, name)
}

spec fn Names.gave_all(self, changes: [Change], earlier: Names) -> Bool {
  changes.all_distinct(change => change.new_name) and every change in changes {
    @gave(change.entry, change.new_name) and not earlier.spellings.has(change.new_name)
  }
}

spec fn Names.has_dealt_with(self, entry: Entry, winners: [Change], losers: [Loser]) -> Bool {
  @is_clear(entry.name) or is_changed(entry, winners) or any loser in losers { loser.0 == entry }
}

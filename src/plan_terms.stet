// The terms that the claims on `for_folder` are written in.
part of plan

spec fn are_beside_go(entries: [Entry]) -> Bool {
  any entry in entries { entry.name.ends_with(".go") }
}

spec fn is_sayable(name: Str, vocabulary: Vocabulary, beside_go: Bool) -> Bool {
  opaque

  not vocabulary.is_abbreviated(name, beside_go)
    and not vocabulary.has_short_word(go.cut_suffix(name, beside_go).0)
    and not vocabulary.is_heard_as_command(name)
}

// No link adds a file to a Go package, and no rename changes whether Go builds a file, or when.
// Go also passes over a folder that starts with an underscore, or that has no .go file.
pub spec fn leaves_go_as_it_is(entry: Entry, new_name: Str, beside_go: Bool) -> Bool {
  opaque

  if new_name.ends_with(".go") != entry.name.ends_with(".go") { return false }
  if entry.standing is not :free { return not go.is_in_package(new_name, beside_go) }
  go.are_built_alike(entry.name, new_name, beside_go)
    and (not entry.has_go_below or new_name.starts_with("_") == entry.name.starts_with("_"))
}

// Whether nothing would find an entry of this name in place of another: not SQLite, not a compiler,
// and not a mention of one of these stems.
spec fn catches_nothing(entry: Entry, new_name: Str, mentioned_stems: Set<Text>) -> Bool {
  opaque

  not (entry.could_be_side_file and side_files.has_ending(new_name))
    and not headers.is_standard(new_name)
    and not mentioned_stems.has(words.cut_extension(new_name).0)
}

// Whether each name that's reserved, or that one of these entries has a hold on, has been noted.
pub spec fn knows_folder(taken: Availability, entries: [Entry], reserved: Set<Text>) -> Bool {
  identical(taken.reserved, reserved) and every entry in entries {
    taken.used.has(entry.name)
      and (if entry.side_file_of is some(name) { taken.databases.has(name) })
      and if entry.is_mentioned { taken.mentioned_stems.has(words.cut_extension(entry.name).0) }
  }
}

pub spec fn is_free(entry: Entry, new_name: Str, taken: Availability, beside_go: Bool) -> Bool {
  not taken.reserved.has(new_name)
    and not taken.databases.has(new_name)
    and leaves_go_as_it_is(entry, new_name, beside_go)
    and catches_nothing(entry, new_name, taken.mentioned_stems)
}

spec fn is_changed(entry: Entry, changes: [Change]) -> Bool {
  any change in changes { change.entry == entry }
}

spec fn stays(entry: Entry, changes: [Change]) -> Bool {
  entry.standing is not :free or not is_changed(entry, changes)
}

// Whether the folder has this name once the changes are made.
spec fn is_there_after(name: Str, entries: [Entry], changes: [Change]) -> Bool {
  (any change in changes { change.new_name == name })
    or any entry in entries { entry.name == name and stays(entry, changes) }
}

// Whether `later` is the folder once the changes are made. An entry may have become needed.
spec fn is_outcome(later: [Entry], entries: [Entry], changes: [Change]) -> Bool {
  opaque

  (every change in changes {
    any now in later { is_made_by(now, change) }
  })
    and (every was in entries {
      not stays(was, changes) or any now in later { is_still(now, was) }
    })
    and every now in later {
      (any change in changes { is_made_by(now, change) })
        or any was in entries { stays(was, changes) and is_still(now, was) }
    }
}

spec fn is_made_by(now: Entry, change: Change) -> Bool {
  now.name == change.new_name
    and if change.entry.standing is :free {
      now.leads_to == change.entry.leads_to
    } else {
      now.leads_to == change.entry.name
    }
}

spec fn is_still(now: Entry, was: Entry) -> Bool {
  now.name == was.name
    and now.leads_to == was.leads_to
    and (now.standing is :off_limits) == (was.standing is :off_limits)
    and (now.standing is not :free or was.standing is :free)
}

// Whether she can say each entry's name, or it has to stay and has a link, or it's off limits.
spec fn is_finished(entries: [Entry], vocabulary: Vocabulary) -> Bool {
  opaque

  every entry in entries { is_done(entry, entries, vocabulary) }
}

spec fn is_done(entry: Entry, entries: [Entry], vocabulary: Vocabulary) -> Bool {
  entry.standing is :off_limits
    or is_good(entry.name, entries, vocabulary)
    or (entry.standing is :needed(_) and any link in entries {
      is_visible_link(link, entry)
        and (link.standing is not :off_limits or is_good(link.name, entries, vocabulary))
    })
}

spec fn is_visible_link(link: Entry, target: Entry) -> Bool {
  link.leads_to == target.name and not link.name.starts_with(".")
}

spec fn is_good(name: Str, entries: [Entry], vocabulary: Vocabulary) -> Bool {
  is_sayable(name, vocabulary, are_beside_go(entries)) and every other in entries {
    other.name == name or not vocabulary.sounds_alike(name, other.name)
  }
}

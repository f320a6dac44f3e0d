fn entry_named(name: Str, folder: Id? = none) -> Entry {
  Entry { identity: Identity { folder, name, kind: :folder, target: none } }
}

test "a record isn't sound if it could loop, move an entry elsewhere or remove what's no link" {
  change = Change { run: 1, entry: 0, old_name: "img", line: "" }
  sound = Record { entries: [entry_named("images")], changes: [change] }
  expect sound.is_sound()
  name = each("", ".", "..", "a/b", "/a")
  forged = each(
    Record { ..sound, entries: [entry_named("images", folder: 0)] },
    Record { ..sound, entries: [entry_named(name)] },
    Record { ..sound, changes: [Change { ..change, old_name: name }] },
    Record { ..sound, changes: [Change { ..change, old_name: none }] },
    Record { ..sound, changes: [Change { ..change, entry: 1 }] },
    Record { ..sound, changes: [Change { ..change, run: 2 }, change] },
  )
  expect not forged.is_sound()
}

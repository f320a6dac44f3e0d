// Why cutting words off the end of a name finds the platform that Go does.
part of go

// Whether `rest` is the text without its last word if that's one of the choices, or else all of it.
spec fn loses_last(text: [u8], choices: [Text], rest: [u8]) -> Bool {
  (rest == text or any word in choices { not word.has('_') and text == rest + ['_'] + word.bytes })
    and every word in choices {
      if not word.has('_') and has_last(text, word) { text == rest + ['_'] + word.bytes }
    }
}

spec fn has_platform_of(end: [u8], text: [u8]) -> Bool {
  (every system in systems { names_system(end, system) == names_system(text, system) })
    and every processor in processors { has_last(end, processor) == has_last(text, processor) }
}

proof fn lists_are_plain() {
  claim every system in systems { not system.has('_') and not processors.has(system) }
  claim every processor in processors { not processor.has('_') }
}

proof fn has_one_last(text: [u8], first: [u8], second: [u8]) {
  require has_last(text, first), has_last(text, second), not first.has('_'), not second.has('_')
  claim first == second

  prove text[text.size - first.size - 1] == '_' and text[text.size - second.size - 1] == '_'
}

proof fn cuts_the_platform(text: [u8], middle: [u8], rest: [u8]) {
  require loses_last(text, processors, middle), loses_last(middle, systems, rest)
  claim rest.size <= text.size and has_platform_of(text[rest.size..], text)

  lists_are_plain()
  prove rest.size <= middle.size <= text.size
  spec end = text[rest.size..]
  prove every processor in processors { has_last(end, processor) == has_last(text, processor) }
  prove every system in systems { has_last(end, system) == has_last(text, system) } by {
    prove every processor in processors {
      not has_last(text, system) or not has_last(text, processor)
    } by {
      if has_last(text, system) and has_last(text, processor) {
        has_one_last(text, system, processor)
      }
    }

    prove if has_last(text, system) { middle == text }
  }

  prove every system in systems {
    every processor in processors {
      has_last(end, system + ['_'] + processor.bytes)
        == has_last(text, system + ['_'] + processor.bytes)
    }
  } by {
    if has_last(text, system + ['_'] + processor.bytes) {
      prove has_last(text, processor)
      prove text == middle + ['_'] + processor.bytes
      prove has_last(middle, system)
    }
  }
}

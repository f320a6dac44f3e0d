// Why cutting words off the end of a name finds the platform that Go does.
part of go

// Whether `rest` is the text without its last word if that's one of the choices, or else all of it.
spec fn loses_last(text: [u8], choices: [Text], rest: [u8]) -> Bool {
  (rest == text or any word in choices { not word.has('_') and text == rest + ['_'] + word.bytes })
    and every word in choices {
      if not word.has('_') and has_last(text, word) { text == rest + ['_'] + word.bytes }
    }
}

spec fn has_platform_of(end: [u8], text: [u8]) -> Bool {
  (every system in systems { names_system(end, system) == names_system(text, system) })
    and every processor in processors { has_last(end, processor) == has_last(text, processor) }
}

proof fn lists_are_plain() {
  claim every system in systems { not system.has('_') and not processors.has(system) }
  claim every processor in processors { not processor.has('_') }
}

proof fn cuts_the_platform(text: [u8], middle: [u8], rest: [u8]) {
  require loses_last(text, processors, middle), loses_last(middle, systems, rest)
  claim rest.size <= text.size and has_platform_of(text[rest.size..], text)

  lists_are_plain()
  spec end = text[rest.size..]
  prove every processor in processors { has_last(end, processor) == has_last(text, processor) }
  prove every system in systems { has_last(end, system) == has_last(text, system) }

  prove every system in systems {
    every processor in processors {
      has_last(end, system + ['_'] + processor.bytes)
        == has_last(text, system + ['_'] + processor.bytes)
    }
  } by {
    if has_last(text, system + ['_'] + processor.bytes) {
      prove text == middle + ['_'] + processor.bytes
    }
  }
}

// Why a search of a file's pieces finds what a search of the whole file would.
part of search

spec fn Search.has_found(self, text: [u8], from: Int, to: Int, found: Set<Phrase>) -> Bool {
  every phrase in @phrases {
    every start in from..to {
      if stands_at(text, phrase, start) { found.has(phrase) }
    }
  }
}

proof fn finds_no_more(search: Search, text: [u8], piece: [u8], to: Int, found: Set<Phrase>) {
  require search.has_found(text, 0, to, found), to == 0 or to + search.longest <= text.size
  claim search.has_found(text + piece, 0, to, found)

  prove every phrase in search.phrases {
    every start in 0..to {
      if stands_at(text + piece, phrase, start) { stands_at(text, phrase, start) }
    }
  }
}

proof fn finds_the_same(
  search: Search,
  text: [u8],
  dropped: Int,
  from: Int,
  to: Int,
  found: Set<Phrase>,
) {
  require 0 <= dropped <= text.size, from >= 0
  require search.has_found(text, 0, dropped + from, found),
    search.has_found(text[dropped..], from, to, found)
  claim search.has_found(text, 0, dropped + to, found)

  prove every phrase in search.phrases {
    every start in dropped + from..dropped + to {
      if stands_at(text, phrase, start) { stands_at(text[dropped..], phrase, start - dropped) }
    }
  }
}

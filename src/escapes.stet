// The ways that tools write a name that has spaces, punctuation or accents.
import system
import ./search { Phrase }

const shell_specials = ascii_set(" !\"#$&'()*,;<=>?[\\]^`\{|}~")

const never_escaped =
  ascii_set_where(byte => byte.is_letter() or byte.is_digit() or byte is '-' | '.' | '_')

// The punctuation that's left in a URL by most tools, by JavaScript's encodeURIComponent, by Go's
// url.PathEscape, and by those that escape only what they have to.
const left_in_urls: [Str] = ["~", "~!'()*", "~$&+:=@", "~!$&'()*+,:;=@"]

fn escaped_for_shell(text: [u8]) -> Phrase {
  var written = List<u8>()
  for byte in text {
    if shell_specials.has(byte) { written.push('\\') }
    written.push(byte)
  }

  written
}

fn escaped_for_url(text: [u8], left: [u8], digits: [u8]) -> Phrase {
  var written = List<u8>()
  for byte in text {
    if never_escaped.has(byte) or left.has(byte) {
      written.push(byte)
    } else {
      written.extend(['%', digits[byte / 16], digits[byte % 16]])
    }
  }

  written
}

const html_specials = ascii_set("&<>'\"")

// Tools differ in how they write an apostrophe and a quote.
const html_quotes: [(Str, Str)] = [
  ("'", `"`),
  ("'", "&quot;"),
  ("&#39;", "&quot;"),
  ("&#39;", "&#34;"),
  ("&#039;", "&quot;"),
  ("&#x27;", "&quot;"),
  ("&apos;", "&quot;"),
]

fn escaped_for_html(text: [u8]) -> List<Phrase> {
  written = text.replace("&", "&amp;").replace("<", "&lt;").replace(">", "&gt;")
  html_quotes.map(((apostrophe, quote)) => written.replace("'", apostrophe).replace(`"`, quote))
}

fn escaped_for_json(text: Str, is_numbered: fn(Char) -> Bool) -> Phrase {
  var written = ""
  for char in text.chars {
    if is_numbered(char) {
      var units = List<u16>()
      units.extend_utf16("{char}")
      for unit in units { written.add("\\u{Int(unit).hex(4)}") }
    } else {
      if char is '"' | '\\' { written.push('\\') }
      written.push_char(char)
    }
  }

  system.raw_name_bytes(written)
}

// The text as it is, and as it may be escaped for a shell, a URL, HTML or JSON.
pub fn of(text: Str) -> List<Phrase> {
  claim result.has(system.raw_name_bytes(text))

  plain = system.raw_name_bytes(text)
  var all: List<Phrase> = [plain]
  all.push_unique(plain.replace(" ", "\\ "))
  all.push_unique(plain.replace(" ", "%20"))
  if plain.all(byte => never_escaped.has(byte) or byte == ' ') { return all }

  for left in left_in_urls {
    all.push_unique(escaped_for_url(plain, left, "0123456789ABCDEF"))
    all.push_unique(escaped_for_url(plain, left, "0123456789abcdef"))
  }

  // A page's link is escaped for a URL first.
  if plain.find_in(html_specials) is not none {
    for written in all.flat_map(link => escaped_for_html(link)) { all.push_unique(written) }
  }

  all.push_unique(escaped_for_shell(plain))
  all.push_unique(plain.replace("'", `'\''`))
  all.push_unique(plain.replace("'", `'"'"'`))

  // These are what JavaScript, Python and Go write.
  all.push_unique(escaped_for_json(text, _ => false))
  all.push_unique(escaped_for_json(text, char => Int(char) > 127))
  all.push_unique(escaped_for_json(text, char => char is '&' | '<' | '>'))
  all
}

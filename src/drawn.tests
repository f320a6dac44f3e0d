// Names for generated tests. Names drawn one at a time would seldom clash, so they're drawn in
// families, whose members are nearly the same words written in different ways.

table Word  | spellings: Str {
  right     | "right write"
  short     | "cfg config cfgfile configfile"
  reads     | "read red reed"
  two       | "2 too to two"
  save      | "save"
  compound  | "filename file_name file.name"
  ice_cream | "ice_cream i_scream icecream"
  unlisted  | "zork z_o_r_k zo_rk"
  phrase    | "wip work_in_progress db database"
  command   | "select_cell select.sell go_to_line go2line"
  hidden    | "dot_red dot_read"
  twelve    | "12 twelve 1_2"
  symbol    | "& and + (2)"
  divided   | "wi_fi why_fie 2nd second"
}

table Suffix | text: Str {
  bare       | ""
  text_file  | ".txt"
  go         | ".go"
  go_test    | "_test.go"
  go_system  | "_linux_amd64.go"
  assembly   | "_arm64.s"
  c          | ".c"
  c_plus     | ".cc"
  python     | ".py"
  archive    | ".tar.gz"
  said       | "_txt"
  section    | ".2"
  version    | "-1.2"
  plus_plus  | ".c++"
  backup     | ".cfg~"
}

table Prefix | text: Str {
  bare       | ""
  another    | ""  // since most names have none
  underscore | "_"
  hidden     | "."
}

table Gap    | text: Str {
  underscore | "_"
  dash       | "-"
  space      | " "
  closed     | ""
  dot        | "."
  comma      | ", "
  apostrophe | "'"
}

type Case = lower | capitalized | upper

// `choices` say which spelling each word has.
data Style { choices: (u8, u8), case: Case, gap: Gap, prefix: Prefix }
data Member<T> { style: Style, details: T }

// Each member has some `details`, which are what a test needs besides its name.
pub data Family<T> { first: Word, second: Word?, suffix: Suffix, members: [Member<T>; 3] }

fn Word.written(self, choice: u8, style: Style) -> Text {
  spellings = @spellings.words().list()
  parts = spellings[Int(choice) % spellings.size].split('_').map(part => match style.case {
    :lower => Text(part)
    :capitalized => part[..1].upper_ascii() + part[1..]
    :upper => part.upper_ascii()
  })

  parts.join(style.gap.text)
}

// Returns each member's name and details. Two names may be the same.
pub fn members<T: Copy + Owned>(families: [Family<T>]) -> List<(Text, T)> {
  families.flat_map(family => family.members.map(member => {
    style = member.style
    first = family.first.written(style.choices.0, style)
    second = family.second.map(word => style.gap.text + word.written(style.choices.1, style))
    ("{style.prefix.text}{first}{second else ""}{family.suffix.text}", member.details)
  }))
}

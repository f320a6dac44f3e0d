import system
import ./samples { her_vocabulary }

fn plain(name: Str, more: Str = "") -> Text? { expand(name, her_vocabulary(more)).plain() }
fn second(name: Str) -> Text { expand(name, her_vocabulary()).numbered(2) }

test "an expansion keeps the name's style and extension" {
  expect plain("usr_cfg.cfg") == "user_config.cfg"
  expect plain("usrCfg.json") == "userConfig.json"
  expect plain("MyDBWip") == "MyDatabaseWorkInProgress"
  expect plain("USR_WIP.md") == "USER_WORK_IN_PROGRESS.md"
  expect plain("Wip notes (1).txt") == "Work in progress notes (1).txt"
  expect plain("strutil-i18n.c") == "string-utility-internationalization.c"
  expect plain("r&d") == "r_and_d"
  expect plain("tmp2") == "temporary2"
}

test "an expansion doesn't form another abbreviation with its neighbors" {
  expect plain("kk8s", more: "kk k\nk8s kubernetes") == "k_8_s"
}

test "an acronym's plural isn't taken for an abbreviation" {
  expect plain("PDFs", more: "fs file system") == "PDFs"
}

test "a number goes before the extension" {
  expect second("write.tar.gz") == "write_2.tar.gz"
  expect second("my cfg (old).txt") == "my config (old) 2.txt"
  expect second("--") == "2"
}

test "a name that would be too long loses its last words" {
  long = "cfg_".repeat(60) + "end.txt"
  expect plain(long) is none
  expect second(long) == "config_".repeat(35) + "2.txt"
  expect second("x".repeat(251) + ".txt") == "2.txt"
}

test "a byte that isn't UTF-8 counts as one toward the limit" {
  odd = system.decode_file_name(List.filled(244, u8(0xe9)))
  expect plain("{odd} cfg.txt") == "{odd} config.txt"
  expect plain("{odd}x cfg.txt") is none
  expect second("{odd[8..]} cfg.txt") == "{odd[8..]} config 2.txt"
}

table Piece  | text: Str {
  short      | "cfg"
  capitals   | "DB"
  phrase     | "Wip"
  listed     | "file"
  letter     | "i"
  digits     | "18"
  other      | "n"
  symbol     | "&"
  accent     | "É"
  apostrophe | "'"
  dash       | "-"
  dot        | "."
}

test "expanding leaves no abbreviation, and changes no name that has none" (pieces: List<Piece>) {
  vocabulary = her_vocabulary()
  name = pieces.map(piece => piece.text).join("")
  expanded = expand(name, vocabulary)
  expect not vocabulary.is_abbreviated(expanded.numbered(2))
  new_name = expanded.plain() else return
  expect not vocabulary.is_abbreviated(new_name)
  expect (new_name != name) == vocabulary.is_abbreviated(name)
}

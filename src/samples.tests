// The lists in example/, for tests to share.
import ./abbreviations
import ./pronunciations
import ./vocabulary { Vocabulary }

pub const sound_list: Str = embed "../example/sounds.txt"
pub const abbreviation_list: Str = embed "../example/abbreviations.txt"
pub const command_list: Str = embed "../example/commands.txt"

pub fn her_vocabulary(more_abbreviations: Str = "", sounds: Str = sound_list) -> Vocabulary {
  Vocabulary.new(
    pronunciations.parse(sounds),
    abbreviations.parse(abbreviation_list + more_abbreviations),
    command_list,
  )
}

pub fn is_accepted(more_abbreviations: Str) -> Bool {
  _ = abbreviations.parse(abbreviation_list + more_abbreviations) catch _ { return false }
  true
}

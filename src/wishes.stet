import ./exemptions { Exemptions }
import ./usage { Usage }
import ./vocabulary { Vocabulary }

// What she has told the program.
pub data Wishes { vocabulary: Vocabulary, usage: Usage, exempt: Exemptions }

// The card needs both languages at once, so every piece of text is kept as a pair.
import json { Json }

pub type Language = en | tr
pub Language is Json

pub data Phrase { en: Text, tr: Text }

pub fn phrase(en: Str, tr: Str) -> Phrase { Phrase { en, tr } }

pub fn Phrase.text(self, language: Language) -> Text {
  match language {
    :en => @en
    :tr => @tr
  }
}

pub fn joined(parts: [Phrase], separator: Str) -> Phrase {
  phrase(parts.map(part => part.en).join(separator), parts.map(part => part.tr).join(separator))
}

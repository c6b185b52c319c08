// The language that the page speaks. The card always has both.
import storage
import ../words/phrase { Language, Phrase, phrase }

live choice = storage.slot("language", Language.en, shows_notice: false)

pub live current = @choice.value
pub live has_failed = @choice.has_failed

pub fn switch() {
  @choice.set(if @current == :en { :tr } else { :en })
}

pub fn spoken(words: Phrase) -> Text { words.text(@current) }

pub fn either(en: Str, tr: Str) -> Text { spoken(phrase(en, tr)) }

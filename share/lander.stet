// The lander as the page is shown it. The saved types are in src/state.stet.
import unicode
import ./figures { Figures, Mass }

pub type Name = Text
  where not unicode.trim(it).is_empty() and it.char_count() <= 40,
    "Enter a name of up to 40 characters."

pub type Description = Text where it.char_count() <= 300, "Keep this to 300 characters."

// What a customer enters about an instrument.
pub data Details { name: Name, description: Description, figures: Figures }

pub data Instrument {
  key id: Text,
  name: Name,
  description: Description = "",
  figures: Figures,
  customer: Text = "",
  is_mine: Bool = false,
}

// What an engineer enters about a deck.
pub data DeckDetails { name: Name, mass_limit: Mass }

pub data Deck { key id: Text, name: Name, mass_limit: Mass }

pub data Lander { decks: List<Deck>, instruments: List<Instrument> }

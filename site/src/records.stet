// The best count for each edition, which this browser keeps.
import json { Json }
import storage
import ./rules/edition { Edition, Stars }

data Records { best: Map<Text, Int> = Map() }
Records is Json

live saved = storage.slot("flying-splice.records", Records {})

// This is none until a shift of the edition has scored.
pub fn best(edition: Edition) -> Int? { @saved.value.best.get(edition.name) }

pub fn stars(edition: Edition) -> Stars {
  best(edition).map(copies => edition.stars_for(copies)) else 0
}

pub fn first_unscored() -> Edition? { Edition.all.first_where(edition => best(edition) is none) }

pub fn enter(edition: Edition, copies: Int) {
  @saved.change(it => it.best[edition.name] = max(copies, it.best.get(edition.name) else 0))
}

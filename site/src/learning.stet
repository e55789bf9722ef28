// How he learns from being found, and how a hint makes him forget. What he has learned goes into
// each new disguise as its `lessons`, which tuck.stet turns into a length of tail.

// `finds` counts the disguises that the person has seen through, and he has learned from all but
// `forgotten` of them. `is_found` is about the disguise that he's wearing, and he `is_careless`
// from a hint until the next sneeze.
pub type Learning {
  pub readonly finds: Size = 0,
  forgotten: Size = 0,
  is_found: Bool = false,
  is_careless: Bool = false,
}
  claim @forgotten <= @finds

pub fn Learning.new() -> Learning { Learning {} }

// A disguise teaches him only once, however often it's tapped.
pub fn Learning.note_find(edit self) {
  if not replace(edit @is_found, true) { @finds += 1 }
}

// He forgets nothing yet, so a find between now and the sneeze is forgotten too.
pub fn Learning.note_hint(edit self) { @is_careless = true }

// Returns the number of finds that his new disguise has learned from.
pub fn Learning.note_sneeze(edit self) -> Size {
  @is_found = false
  if replace(edit @is_careless, false) { @forgotten = @finds }
  @finds - @forgotten
}

// ## What World claims of it

pub spec fn Learning.is_fresh(self) -> Bool { @finds == 0 and not @is_careless }

// A catch adds a find, unless this disguise has given one already. Nothing is forgotten.
pub spec fn Learning.follows_tap(self, before: Learning, is_caught: Bool) -> Bool {
  is_new = is_caught and not before.is_found
  @finds == before.finds + (if is_new { 1 } else { 0 })
    and @is_found == (is_new or before.is_found)
    and @forgotten == before.forgotten
    and @is_careless == before.is_careless
}

pub spec fn Learning.follows_hint(self, before: Learning) -> Bool {
  self == Learning { ..before, is_careless: true }
}

// His new disguise has learned from every find that he hasn't forgotten. After a hint that's none.
pub spec fn Learning.follows_sneeze(self, before: Learning, lessons: Size) -> Bool {
  @finds == before.finds
    and @forgotten == (if before.is_careless { before.finds } else { before.forgotten })
    and lessons == before.finds - @forgotten
    and not @is_careless
    and not @is_found
}

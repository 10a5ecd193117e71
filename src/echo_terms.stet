// The terms that the claims about echoes are written in.
part of echoes

pub spec fn lists(entries: [Entry], night: Int) -> Bool {
  any entry in entries { entry.stay.has(night) }
}

// Whether an entry has the night, other than as a marked copy of one of our blocks.
pub spec fn lists_unmarked(entries: [Entry], night: Int) -> Bool {
  any entry in entries {
    entry.stay.has(night) and not (entry.mark is some(block) and block.has(night))
  }
}

// Whether something was known to have the night, which the site could have copied.
pub spec fn Background.explains(self, night: Int) -> Bool {
  covers(@blocks, night) or @has_original(night)
}

spec fn Background.has_original(self, night: Int) -> Bool {
  lists(@elsewhere, night) or any echo in @echoes {
    echo.evidence is :uid | :ruling and echo.entry.stay.has(night)
  }
}

// Whether the UID is another site's, or one that was already settled to be a copy's.
pub spec fn Background.knows_uid(self, uid: Str) -> Bool {
  (any original in @elsewhere { original.uid == uid })
    or any echo in @echoes { echo.evidence is :uid | :ruling and echo.entry.uid == uid }
}

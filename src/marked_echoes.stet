// Finds the echoes that have the mark of one of our blocks.
import ./background { Background }
import ./copies { is_copy_of }
import ./echoes { are_cut_from, Echo, has_unmarked, lists, lists_unmarked, Separated }
import ./entries { is_unchanged }
import ./marks
import ./nights { Nights }
import ./snapshots { Entry }
import ./stays { Day }

pub fn without_marked(entries: [Entry], today: Day) -> Separated {
  claim result.is_worded_by(entries) and result.has_none_by_window()
  claim are_cut_from(result.own, entries)
  claim every entry in entries {
    if entry.mark is none { result.own.has(entry) }
  }

  claim every night: Int {
    if night >= today { lists(result.own, night) == lists_unmarked(entries, night) }
  }

  claim every own in result.own {
    if own.mark is none {
      entries.has(own)
    } else {
      every night: Int {
        if own.stay.has(night) {
          any entry in entries { entry.mark is not none and has_unmarked(entry, night) }
        }
      }
    }
  }

  claim every entry: Entry {
    if entry.mark is none { result.own.count_of(entry) == entries.count_of(entry) }
  }

  claim every night: Int {
    if result.echoes_night(night) {
      any entry in entries { entry.mark is not none and entry.stay.has(night) }
    }
  }

  var separated = Separated {}
  for entry in entries {
    if entry.mark is some(block) {
      // Its summary came with our block, and says nothing about any nights beyond that.
      unnamed = Entry { ..entry, names_guest: false }
      separated.add_split(unnamed, Nights.of([block]), :mark, today)
    } else {
      separated.own.push(entry)
    }
  }

  separated
}

// Notes which of the `marked` echoes came by way of another site.
pub fn with_relays_noted(marked: [Echo], background: Background, today: Day) -> List<Echo> {
  marked.map(echo => Echo { ..echo, is_relayed: relays_mark(background, echo.entry, today) })
}

// Whether a marked entry is a copy of another site's echo. If it has the UID that we exported, only
// a summary that isn't ours can show that. It stays a copy even once the original is forgotten.
fn relays_mark(background: Background, entry: Entry, today: Day) -> Bool {
  was_relayed = background.echoes.any(
    echo => echo.is_relayed and echo.evidence is :mark and is_unchanged(entry, [echo.entry], today)
  )

  has_our_uid = entry.has_exported_uid()
  was_relayed or background.elsewhere.any(original => {
    is_copy_of(entry, original, today)
      and (not has_our_uid
        or (entry.summary == original.summary and entry.summary != marks.block_summary))
  })
}

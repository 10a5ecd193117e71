// Tells a site's own reservations from echoes, which are its copies of other channels' stays.
//
// It works night by night, since a site may join an echo and a reservation into one entry.
import ./nights { covers, Nights }
import ./snapshots { Entry, Snapshot }
import ./stays { Day, Stay }

// Why something was taken for an echo.
pub type Evidence = mark

// The entry's stay is cut down to the nights that are an echo.
pub data Echo { entry: Entry, evidence: Evidence }

pub data Separated { own: List<Entry> = [], echoes: List<Echo> = [] }

pub spec fn lists(entries: [Entry], night: Int) -> Bool {
  any entry in entries { entry.stay.has(night) }
}

// Whether an entry has the night, other than as a marked copy of one of our blocks.
pub spec fn lists_unmarked(entries: [Entry], night: Int) -> Bool {
  any entry in entries {
    entry.stay.has(night) and not (entry.mark is some(block) and block.has(night))
  }
}

pub fn separate(snapshot: Snapshot) -> Separated {
  without_marked(snapshot.entries, snapshot.today)
}

fn without_marked(entries: [Entry], today: Day) -> Separated {
  claim every night: Int {
    if night >= today { lists(result.own, night) == lists_unmarked(entries, night) }
  }

  var separated = Separated {}
  for at, entry in entries {
    invariant every night: Int {
      if night >= today {
        lists(separated.own, night) == lists_unmarked(entries[..at], night)
      }
    }

    if entry.mark is some(block) {
      // Its summary came with our block, and says nothing about any nights beyond that.
      unnamed = Entry { ..entry, names_guest: false }
      separated.add_split(unnamed, Nights.of([block]), :mark, today)
    } else {
      separated.own.push(entry)
    }
  }

  separated
}

// Adds the entry's nights that are among `copied` as echoes, and the rest as the site's own.
fn Separated.add_split(edit self, entry: Entry, copied: Nights, evidence: Evidence, today: Day) {
  claim every night: Int {
    if night >= today {
      lists(@own, night)
        == (lists(old @own, night) or (entry.stay.has(night) and not copied.has(night)))
    }
  }

  own = copied.outside(entry.stay)
  @own.append(parts_of(entry, own, today))
  for part in parts_of(entry, Nights.of(own).outside(entry.stay), today) {
    @echoes.push(Echo { entry: part, evidence })
  }
}

fn parts_of(entry: Entry, stays: [Stay], today: Day) -> List<Entry> {
  claim every night: Int {
    if night >= today { lists(result, night) == covers(stays, night) }
  }

  stays.filter(stay => not stay.is_over(today)).map(stay => Entry { ..entry, stay })
}

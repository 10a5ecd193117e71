// Finds the copies and ruled echoes of the last snapshot that are now renamed, or in pieces.
import ./background { Background }
import ./echoes { Echo, Separated }
import ./entries { follow_reservations, is_same_or_renamed, is_unnamed_within, nights_shown }
import ./nights { Nights }
import ./snapshots { Entry, Snapshot }
import ./stays { Day }

// Takes out the earlier copies and ruled echoes that weren't `found` by their UIDs, as when the
// site has renamed them. A reservation may be among the `others`, which are left alone.
pub fn without_remembered(
  entries: [Entry],
  found: [Echo],
  background: Background,
  snapshot: Snapshot,
  others: [Entry] = [],
) -> Separated {
  claim result.is_worded_by(entries) and result.has_none_by_window()
  claim every entry in result.own { entries.has(entry) }
  claim background.explains_all_but(result.own, entries, snapshot.today)

  claim every entry in entries {
    if entry.names_guest {
      result.own.has(entry) or background.may_be_copy(entry, snapshot.today)
    }
  }

  today = snapshot.today
  var remembered = unseen_echoes(background, found, today)
  if remembered.is_empty() { return Separated { own: copy entries } }

  followed = follow_reservations(background.expected(), others + entries, today)
  unlisted = followed.left_over()
  still_own = nights_shown(unlisted.filter(entry => not entry.names_guest))
  cut_up = echoes_cut_up(remembered, entries, snapshot, background)
  var separated = Separated {}
  for at, entry in entries {
    invariant every echo in remembered {
      background.echoes.has(echo) and echo.evidence is :uid | :ruling
    }

    // An entry with a reservation's UID, or only reservations' nights, isn't a renamed echo.
    may_be_renamed = not unlisted.any(reservation => reservation.has_same_uid(entry))
      and not still_own.has_rest_of(entry.stay, today)
    found_at = remembered.find_where(echo => {
      is_same_or_renamed(entry, echo.entry, today)
        and (may_be_renamed or echo.entry.has_same_uid(entry))
    })

    if followed.partner_of(others.size + at) is not none {
      separated.own.push(entry)
    } else if found_at is some(position) {
      separated.echoes.push(Echo { ..remembered.remove(position), entry, is_relayed: false })
    } else if cut_up.first_where(echo => is_unnamed_within(entry, echo.entry, today))
        is some(echo) {
      separated.echoes.push(Echo { ..echo, entry, is_relayed: false })
    } else {
      separated.own.push(entry)
    }
  }

  separated
}

// Returns those of the `remembered` echoes that are still listed in full, but may be in `pieces`. A
// block that left one whole last time cuts it up once no reservation shares their nights.
fn echoes_cut_up(
  remembered: [Echo],
  pieces: [Entry],
  snapshot: Snapshot,
  background: Background,
) -> List<Echo> {
  claim every echo in result { remembered.has(echo) }

  (blocked, today) = (Nights.of(background.earlier_blocks), snapshot.today)
  remembered.filter(echo => {
    whole = echo.entry
    if not blocked.overlaps(whole.stay) { return false }
    if not snapshot.entries.any(event => is_unnamed_within(whole, event, today)) { return false }

    // A piece may only reach past it if the window is about to cut that off.
    background.rolling_uids.has(whole.uid) or pieces.all(piece => {
      not piece.stay.overlaps(whole.stay)
        or piece.uid != whole.uid
        or is_unnamed_within(piece, whole, today)
    })
  })
}

// Returns the last snapshot's copies and ruled echoes that aren't among those already `found`.
pub fn unseen_echoes(background: Background, found: [Echo], today: Day) -> List<Echo> {
  // One that's found under a new UID may be an earlier one renamed, if it has that one's summary.
  uids = Set.of(background.echoes.map(echo => echo.entry.uid))
  renamed = found.filter(again => not uids.has(again.entry.uid))
  background.echoes.filter(echo => {
    echo.evidence is :uid | :ruling
      and not found.any(
        again => repeats_with_evidence(again, echo, today) and again.entry.uid == echo.entry.uid
      )
      and not renamed.any(
        again => repeats_with_evidence(again, echo, today)
          and again.entry.summary == echo.entry.summary
      )
  })
}

// Whether it's the echo from `before`, perhaps renamed, and has the same evidence.
fn repeats_with_evidence(again: Echo, before: Echo, today: Day) -> Bool {
  again.evidence == before.evidence and is_same_or_renamed(again.entry, before.entry, today)
}

// An operator's ruling that one of a feed's entries is an echo, a closure or a reservation.
part of feed

pub type Verdict = echo | closure | reservation
pub type RulingError = no_such_entry | has_mark | feed_is_empty

// Settles what an entry is, for as long as the site goes on listing it.
pub fn Feed.rule(edit self, uid: Str, stay: Stay, verdict: Verdict, today: Day) -> List<Change> {
  claim succeeds == (old self).may_rule(uid, stay, verdict, today)
  claim if fails { identical(self, old self) }
  claim identical(self, Feed {
    ..old self,
    listed: @listed,
    echoes: @echoes,
    last_number: @last_number,
    former_echoes: @former_echoes,
    closure_uids: @closure_uids,
  })

  claim every other: Text {
    other == uid or @closure_uids.has(other) == (old @closure_uids).has(other)
  }

  claim every echo in @former_echoes {
    (old @former_echoes).has(echo) or has_uid_and_stay(echo.entry, uid, stay)
  }

  claim if (old @former_echoes).size < 1000 { (old @former_echoes).is_prefix_of(@former_echoes) }

  claim if succeeds {
    match verdict {
      :echo | :closure => @is_ruled_echo(old self, uid, stay, verdict is :closure, result)
      :reservation => @is_ruled_reservation(old self, uid, stay, result)
    }
  }

  // No other night is freed or taken.
  claim every night: Int {
    if not stay.has(night) { @holds(night) == (old self).holds(night) }
  }

  if @held_since(today) is not none { fail RulingError.feed_is_empty }

  as_reservation = @listed.find_where(reservation => has_uid_and_stay(reservation.entry, uid, stay))
  as_echo = @echoes.find_where(echo => has_uid_and_stay(echo.entry, uid, stay))
  is_closure = verdict is :closure
  match (verdict, as_reservation, as_echo) {
    (_, none, none) => fail RulingError.no_such_entry
    (:echo | :closure, some(at), _) => {
      reservation = @listed.remove(at)
      entry = reservation.entry
      @echoes.push(Echo { entry, evidence: :ruling, is_relayed: @was_relayed(entry), is_closure })
      if is_closure { @closure_uids.add(uid) }
      [Change { kind: :canceled, reservation }]
    }
    (:reservation, some(_), none) => []
    (_, _, some(at)) if @echoes[at].evidence is :mark => fail RulingError.has_mark
    (:echo | :closure, none, some(at)) => {
      @echoes[at].evidence = :ruling
      @echoes[at].is_closure = is_closure
      if is_closure { @closure_uids.add(uid) }
      []
    }
    (:reservation, _, some(at)) => {
      echo = @echoes.remove(at)
      @former_echoes.push(echo)
      keep_latest(edit @former_echoes)

      // An event that has no closure left is a reservation like any other.
      off_sale = @window.off_sale(today)
      if not @echoes.any(
        rest => rest.entry.uid == uid and counts_as_closure(rest, off_sale, today)
      ) {
        _ = @closure_uids.swap_remove(uid)
      }

      @last_number += 1
      reservation = Reservation { number: @last_number, entry: echo.entry }
      @listed.push(reservation)
      [Change { kind: :new, reservation }]
    }
  }
}

// If a ruling is reversed, a copy mustn't become the original of the echo that it came from.
fn Feed.was_relayed(self, entry: Entry) -> Bool {
  @former_echoes.last_where(echo => echo.entry.has_same_uid(entry))?.is_relayed == true
}

fn has_uid_and_stay(entry: Entry, uid: Str, stay: Stay) -> Bool {
  claim result == (entry.uid == uid and entry.stay == stay)

  entry.uid == uid and entry.stay == stay
}

// The feed has to list the entry and await no confirmation, and a marked copy stays one.
spec fn Feed.may_rule(self, uid: Str, stay: Stay, verdict: Verdict, today: Day) -> Bool {
  is_held = @empty_since is not none
    and any reservation in @missing { reservation.entry.stay.check_out > today }
  is_reserved = any reservation in @listed { has_uid_and_stay(reservation.entry, uid, stay) }
  not is_held and match @echoes.find_where(echo => has_uid_and_stay(echo.entry, uid, stay)) {
    some(at) => @echoes[at].evidence is not :mark or (is_reserved and verdict is not :reservation)
    none => is_reserved
  }
}

// Whether all that's changed is that one such reservation, or else one such echo, is a ruled echo
// or closure.
spec fn Feed.is_ruled_echo(
  self,
  before: Feed,
  uid: Str,
  stay: Stay,
  is_closure: Bool,
  changes: [Change],
) -> Bool {
  if any reservation in before.listed { has_uid_and_stay(reservation.entry, uid, stay) } {
    any at, reservation in before.listed {
      has_uid_and_stay(reservation.entry, uid, stay)
        and @listed == before.listed.without(at)
        and @echoes
          == before.echoes + [
            Echo {
              entry: reservation.entry,
              evidence: :ruling,
              is_relayed: before.was_relayed(reservation.entry),
              is_closure,
            },
          ]
        and changes == [Change { kind: :canceled, reservation }]
    }
  } else {
    @listed == before.listed and changes.is_empty() and any at, echo in before.echoes {
      has_uid_and_stay(echo.entry, uid, stay)
        and @echoes
          == before.echoes.with_item_at(at, Echo { ..echo, evidence: :ruling, is_closure })
    }
  }
}

// Whether all that's changed is that one such echo, if there was any, is a new reservation.
spec fn Feed.is_ruled_reservation(
  self,
  before: Feed,
  uid: Str,
  stay: Stay,
  changes: [Change],
) -> Bool {
  if any echo in before.echoes { has_uid_and_stay(echo.entry, uid, stay) } {
    @listed.last() is some(reservation)
      and @listed == before.listed + [reservation]
      and changes == [Change { kind: :new, reservation }]
      and has_uid_and_stay(reservation.entry, uid, stay)
      and any at, echo in before.echoes {
        echo.entry == reservation.entry and @echoes == before.echoes.without(at)
      }
  } else {
    identical(self, before) and changes.is_empty()
  }
}

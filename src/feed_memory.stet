// What a feed remembers of a snapshot's echoes and blocks, and of the stays that have gone from it.
part of feed

const max_former_kept = 1000

fn Feed.set_echoes(edit self, take echoes: List<Echo>, entries: [Entry]) {
  joined = entries.filter_map(entry => {
    part = try echoes.first_where(echo => is_part_of_longer(echo.entry, entry))
    Echo { ..part, entry }
  })

  // These are found by their dates, since there may be too many to copy into a set.
  var positions = Map<Stay, List<Size>>()
  for at, echo in echoes { positions.get_or_insert(echo.entry.stay, []).push(at) }

  still_joined = Set.of(joined)
  var former = replace(edit @former_echoes, []) + replace(edit @echoes, [])
  former.retain(
    echo => not (positions.get(echo.entry.stay) is some(found)
        and found.any(at => echoes[at] == echo))
      and not still_joined.has(echo)
  )
  @echoes = echoes
  @former_echoes = former
  @former_echoes.append(joined)
  keep_latest(edit @former_echoes)
}

fn Feed.echoes_blanked_by(self, snapshot: Snapshot) -> List<Echo> {
  claim every echo in result {
    snapshot.entries.is_empty() and @reservation_count() > 0 and @had_unruled(echo)
  }

  if not snapshot.entries.is_empty() { return [] }
  if @listed.is_empty() {
    return if @missing.is_empty() { [] } else { @blanked_echoes }
  }

  // The site may really have dropped one and resold its nights, so a ruling becomes an inference.
  @echoes.map(echo => {
    if echo.evidence is :ruling { Echo { ..echo, evidence: :uid, is_closure: false } } else { echo }
  })
}

// A withdrawn block explains echoes for as long as the site goes on showing it. After that, the
// site may sell the same nights.
fn Feed.forget_withdrawn(edit self, snapshot: Snapshot) {
  claim @remembers_blocks(old self, snapshot)

  shown = nights_shown(snapshot.entries)
  (echoed, blanked) = (own_echo_nights(@echoes), own_echo_nights(@blanked_echoes))
  @deliveries = @deliveries.filter_map(delivery => {
    if not delivery.was_withdrawn_before(snapshot.taken_at) or blanked.overlaps(delivery.block) {
      return some(delivery)
    }

    block = try copy_shown(shown, delivery.block, snapshot.today)
    if echoed.overlaps(block) { Delivery { ..delivery, block } } else { none }
  })
}

fn own_echo_nights(echoes: [Echo]) -> Nights {
  claim every block: Stay { result.overlaps(block) == has_own_echo(echoes, block) }

  nights_where(echoes, echo => not echo.is_relayed)
}

fn Feed.remember_vacated(edit self, before: [Entry], today: Day) {
  current = Set.of(@reserved().map(entry => (entry.uid, entry.stay.nights_from(today))))
  @former.append(
    before.filter(entry => not current.has((entry.uid, entry.stay.nights_from(today))))
  )
  keep_latest(edit @former)
}

fn keep_latest<T>(edit former: List<T>) {
  former.remove_range(0, max(former.size - max_former_kept, 0))
}

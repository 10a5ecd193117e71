// The blocks that a site has fetched. It can only echo those, so an entry that it listed before
// then is its own, whatever its dates.
import ./stays { Day, Stay }

pub data Delivery {
  block: Stay,
  sent_at: Moment,
  withdrawn_at: Moment? = none,  // when the site first fetched a calendar without the block
  resent_at: Moment? = none,     // when it last fetched the block again after that
}

// Connectors may give `taken_at` in whole seconds, so all of these compare it that way.
pub fn Delivery.was_sent_by(self, taken_at: Moment) -> Bool {
  @sent_at.seconds() <= taken_at.seconds()
}

pub fn Delivery.was_withdrawn_before(self, taken_at: Moment) -> Bool {
  @withdrawn_at is some(moment) and moment.seconds() < taken_at.seconds()
}

// If it was withdrawn in that very second, neither this nor `was_withdrawn_before` is true.
pub fn Delivery.was_current_at(self, taken_at: Moment) -> Bool {
  (@resent_at else @sent_at).seconds() <= taken_at.seconds()
    and not (@withdrawn_at is some(moment) and moment.seconds() <= taken_at.seconds())
}

// Whether `after` has each of the fetched `blocks`, keeps each earlier one that isn't over, and has
// nothing else.
pub spec fn records_fetch(
  before: [Delivery],
  after: [Delivery],
  blocks: [Stay],
  now: Moment,
  today: Day,
) -> Bool {
  has_fetched = every block in blocks {
    any delivery in after { delivery.block == block and delivery.withdrawn_at is none }
  }

  has_earlier = every earlier in before {
    earlier.block.check_out <= today or after.has(Delivery {
      ..earlier,
      withdrawn_at: if blocks.has(earlier.block) { none } else { earlier.withdrawn_at else now },
      resent_at: if blocks.has(earlier.block) and earlier.withdrawn_at is not none {
        now
      } else {
        earlier.resent_at
      },
    })
  }

  has_no_other = every delivery in after {
    (blocks.has(delivery.block) and delivery.sent_at == now) or any earlier in before {
      earlier.block == delivery.block and earlier.sent_at == delivery.sent_at
    }
  }

  has_fetched and has_earlier and has_no_other
}

// Returns the deliveries once the site has fetched a calendar of `blocks`.
pub fn after_fetch(
  deliveries: [Delivery],
  blocks: [Stay],
  now: Moment,
  today: Day,
) -> List<Delivery> {
  claim records_fetch(deliveries, result, blocks, now, today)

  sent = Set.of(blocks)
  var updated = deliveries.filter(delivery => not delivery.block.is_over(today))
  for edit delivery in updated {
    if not sent.has(delivery.block) {
      delivery.withdrawn_at = delivery.withdrawn_at else now
    } else if delivery.withdrawn_at is not none {
      delivery.withdrawn_at = none
      delivery.resent_at = now
    }
  }

  known = Set.of(updated.map(delivery => delivery.block))
  updated
    + blocks.filter(block => not known.has(block)).map(block => Delivery { block, sent_at: now })
}

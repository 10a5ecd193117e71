// The stored data, and the rules that every change to it has to pass.
import error
import tzdata
import zone
import server/saved_state { Tx }
import server/store
import ./feed { Feed }
import ./holds { holds_of }
import ./snapshots { Padding }
import ./stays { Day, Stay }
import ./tracking { Change }

pub const connector_role = 0
pub const operator_role = 1

// Returns the id that a site's connector is signed in under.
pub fn connector_id(site: Str) -> Text { "connector:{site}" }

// The name of a property or a site, as it's written in a path.
pub type Name = Text where is_name(it), "must be 1 to 64 lower-case letters, digits and hyphens"

fn is_name(text: Str) -> Bool {
  1 <= text.size <= 64 and text.bytes.all(byte => byte is 'a'..='z' | '0'..='9' | '-')
}

pub data Property { time_zone: Text }

pub fn Property.zone(self) -> zone.Zone {
  tzdata.load(@time_zone) else panic("a property's time zone is checked when it's added")
}

// Returns the date at the property.
pub fn Property.day_at(self, moment: Moment) -> Day { @zone().to_local(moment).date.day_number() }

// `block_phrases` are the summaries that the site gives to blocks, besides the usual ones.
pub data Site { key_hash: Text, block_phrases: List<Text> = [], padding: Padding = 0 }

pub data SiteIndexes { key_hash: store.Index<Text> }

SiteIndexes is store.Indexes<Text, Site> {
  fn add_keys(edit self, _name: Text, site: Site) { @key_hash.add_unique(site.key_hash) }
}

pub data Link { hash: Text }
pub data LinkIndexes { hash: store.Index<Text> }

LinkIndexes is store.Indexes<(Text, Text), Link> {
  fn add_keys(edit self, _feed: (Text, Text), link: Link) { @hash.add_unique(link.hash) }
}

pub type GuestName = Text where 1 <= it.size <= 200
pub data Booking { guest: GuestName, stay: Stay }
pub data BookingIndexes { check_out: store.Index<(Text, Int)> }

BookingIndexes is store.Indexes<(Text, Text), Booking> {
  fn add_keys(edit self, key: (Text, Text), booking: Booking) {
    @check_out.add((key.0, booking.stay.check_out))
  }
}

pub data Logged { at: Moment, site: Text, change: Change }

pub type State {
  pub properties: store.Table<Text, Property> = store.Table(),
  pub sites: store.Table<Text, Site, store.InMemory, SiteIndexes> = store.Table(),

  // By property and site.
  pub feeds: store.Table<(Text, Text), Feed> = store.Table(),
  pub links: store.Table<(Text, Text), Link, store.InMemory, LinkIndexes> = store.Table(),

  // By property and id.
  pub bookings: store.Table<(Text, Text), Booking, store.InMemory, BookingIndexes> = store.Table(),

  // By property and number.
  pub history: store.Table<(Text, Int), Logged> = store.Table(),
}

pub State is store.Tables

pub const database = saved_state.Database<State>.new()

pub State is saved_state.Stored {
  // A key may be replaced while a request that used it is still running.
  fn check_caller(self, user: saved_state.AppUser, _now: Moment) {
    hash = user.key_hash else return
    if @sites.find(it => it.key_hash, hash) is none { fail error.new(401, code: "key_replaced") }
  }

  fn rules(before: State, after: State, edit tx: Tx) {
    State { properties, sites, feeds, links, bookings, history: _ } = after

    // Stays are stored as local dates, so another time zone would change what they mean.
    is_fixed = properties.all_old_rows(before.properties, _ => false)
    kept_is_fixed = tx.keeps_rule("a property is never changed or removed", is_fixed)
    proved require kept_is_fixed

    goes_forward = feeds.all_changes(before.feeds, (_, old_feed, new_feed) => {
      was = old_feed?.taken_at else return true
      new_feed?.taken_at is some(taken_at) and taken_at >= was
    })

    kept_goes_forward = tx.keeps_rule("a feed never goes back to an older snapshot", goes_forward)
    proved require kept_goes_forward

    is_alone = bookings.all_changes(before.bookings, ((property, _), _, new_booking) => {
      stay = new_booking?.stay else return true
      holds_of(after, property, stay.check_in).count(hold => hold.stay.overlaps(stay)) == 1
    })

    tx.guard_rule("a new booking shares no night with another hold", is_alone)

    if tx.role < operator_role {
      only_feeds = sites.all_changes(before.sites, (_, _, _) => false)
        and properties.all_changes(before.properties, (_, _, _) => false)
        and links.all_changes(before.links, (_, _, _) => false)
        and bookings.all_changes(before.bookings, (_, _, _) => false)
        and feeds.all_changes(before.feeds, (_, was, now) => was?.window == now?.window)

      tx.guard_rule("only an operator changes the setup or the bookings", only_feeds)

      // Anyone with a feed's link changes its deliveries, by fetching.
      own_feeds = feeds.all_changes(before.feeds, ((_, site), old_feed, new_feed) => {
        tx.user_id == connector_id(site)
          or (old_feed?.listed == new_feed?.listed and old_feed?.missing == new_feed?.missing)
      })

      tx.guard_rule("only its connector or an operator changes a site's reservations", own_feeds)
    }
  }
}

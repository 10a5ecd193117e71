// The stored data, and the rules that every change to it has to pass.
import tzdata
import zone
import server/saved_state { Tx }
import server/store

// The name of a property or a site, as it's written in a path.
pub type Name = Text where is_name(it), "must be 1 to 64 lower-case letters, digits and hyphens"

fn is_name(text: Str) -> Bool {
  1 <= text.size <= 64 and text.bytes.all(byte => byte is 'a'..='z' | '0'..='9' | '-')
}

pub data Property { time_zone: Text }

pub fn Property.zone(self) -> zone.Zone {
  tzdata.load(@time_zone) else panic("a property's time zone is checked when it's added")
}

pub type State { pub properties: store.Table<Text, Property> = store.Table() }
pub State is store.Tables

pub const database = saved_state.Database<State>.new()

pub State is saved_state.Stored {
  fn rules(before: State, after: State, edit tx: Tx) {
    State { properties } = after

    // Stays are stored as local dates, so another time zone would change what they mean.
    is_fixed = properties.all_old_rows(before.properties, _ => false)
    tx.guard_rule("a property is never changed or removed", is_fixed)
  }
}

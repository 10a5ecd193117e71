// A site's complete calendar for one property, as it was at one time.
import ./stays { Stay }

// Something that takes nights in a site's calendar. `uid` is empty if the site gave none.
pub data Entry { uid: Text, summary: Text, stay: Stay }

pub fn Entry.has_same_uid(self, other: Entry) -> Bool { @uid != "" and @uid == other.uid }

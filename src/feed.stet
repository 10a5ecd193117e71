// What's known about one property's calendar on one site.
import server/store

pub type Feed { pub readonly taken_at: Moment? = none }
pub Feed is store.Row
pub Feed is Equal

pub fn Feed.new() -> Feed { Feed {} }

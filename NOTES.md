# Notes

## Rules that must always hold
1. A direct booking is never accepted for a night that's already taken.
2. Uploading the same snapshot twice changes nothing. With nothing else changed, nor does the same calendar under a newer `taken_at`, apart from README.md's limits.
3. An older snapshot never overrides a newer one.
4. An echo never keeps a canceled reservation alive, or hides an empty feed, even when it reaches a site by way of another.
5. A reservation that vanished when its feed went empty keeps its nights until the site accounts for it or an operator confirms. A guest with another UID and other nights never frees them.
6. Every taken night is closed on the other sites, and no free night is.
7. Every real double booking is listed as a clash, and an echo never is.
8. A guest whom a site lists holds their nights, even while its feed awaits confirmation, up to the feed's limit.
9. A ruling changes only the entry that it names.
10. A connector's replies and a blocking calendar reveal no name of another channel's guest.
11. Padding holds no night, and closes none on another site.
12. A named guest is never taken for padding.
13. A closure holds no night, closes none on another site, and never hides an empty feed.
14. A window never frees a night of a reservation that its site still lists.
15. Only a ruling can make a named guest a closure.
16. An upload's reply lists every clash that its feed is in, up to the limit, and no other.
17. Reporting clashes changes nothing that's stored.
18. A known guest who extends by their check-out day holds all of their nights. The exception, which is among README.md's limits, is an unnamed guest whose own event has had a closure, and who extends onto nights that are off sale.

## Other rules
- A feed is empty when only echoes, closures, past stays and unnamed entries' off-sale nights are left in it. What's left of a marked event counts as unnamed. So canceling a site's last reservation needs a confirmation, unless the site lists it as `STATUS:CANCELLED`.
- A blank calendar that makes reservations go missing isn't believed about echoes either. If the site lists them again before a confirmation, they're still echoes, but a ruled one is then only inferred, with evidence `uid`. A feed with no reservations can't be held, so its blank calendar is believed.
- Snapshots are ordered by the `taken_at` that their connector sends. An old calendar with a new time can't be caught.
- A site is sent no block for nights that it shows as closed itself without naming a guest, since that block's echo would keep the reservation alive. So if a clash is settled by canceling there, the site can sell those nights until its next upload and fetch.
- An event that has no mark, names no guest and covers a block that its site had fetched is an echo. If it outlives the block, it's listed for review, and an operator can rule that it's real.
- A stay takes the nights from `check_in` up to the day before `check_out`. "Today" is the date at the property, and stays that are over are ignored, without counting as canceled.
- A stay that's over is extended by an entry that has its UID and tonight, in a snapshot that comes on its check-out day, or was taken by then and comes on the next. That holds even if it was missing, or an earlier extension was dropped. Its UID on later nights is a `new` guest, who may then move to tonight.
- A direct booking can't begin before today. It's accepted even if a feed has never been uploaded.
- Names of properties and sites are 1 to 64 lower-case letters, digits and hyphens. Neither they nor their feeds can be removed, and a time zone can't be changed.
- `taken_at` may be at most 5 minutes ahead. A different calendar with the newest snapshot's `taken_at` gets 409.
- A calendar that's cut off, or has a recurring or unreadable event, is refused whole, with the line's number.
- Events with the same UID, summary and dates are one event, even if they have no UID.
- Times of day become dates at the property. An event from midnight to midnight, or in an unknown zone, keeps its dates as written. One within a single day takes that night.
- An entry names a guest unless its summary is blank, or its only word is "block", or it has one of its site's phrases, or "blocked", "busy", "closed", "not available" or "unavailable", as whole words. A vowel sign or an accent is part of its word, in any script, even when it's a separate character.
- An entry that names no guest and isn't an echo holds its nights like any reservation, so an owner's block on two sites is a clash. On one site, two entries only clash if both name a guest.
- A listed reservation is followed by its UID, or else by its summary together with a night that it keeps. A missing one needs its UID, or its summary together with the same nights from today on. But one that's listed as `STATUS:CANCELLED` is canceled, unless an upcoming event has its UID too, and isn't its returned copy.
- A block explains one copy of each of its nights, besides any that came from another site's feed. A ruling on one piece of a split block leaves the others echoes. Once withdrawn, it stops explaining any when a later snapshot no longer shows all of it.
- While the site still has a block, its echo stays the echo, even if the site stops showing the block's other nights. An unnamed entry that comes later is the guest.
- A mark is believed even if no such block was exported.
- An event with the very UID and summary that we exported is its site's own echo, and so is padding with that UID. A marked event with any other UID or summary, that another site reported first, is a copy of that site's echo.
- Padding stays padding when its block is over, or that block's echo is ruled an echo or comes to be taken for a copy. Once it's been padding, an entry doesn't carry on a reservation that had another UID.
- What's left of a marked event once its block is taken out names no guest, so it can be padding. But a whole event that names a guest can't, even if it has a neighboring block's mark.
- Where fetched blocks overlap, padding goes by a current one that's echoed exactly, or else by those that are shown in full.
- A feed's window counts from the date of a snapshot's `taken_at` at the property. With no notice and no horizon nothing is off sale, even if that date is tomorrow.
- An unnamed entry's off-sale nights are a closure, once its other echoes are out and before its padding is. That leaves out the nights of an unnamed reservation that it stands for, and an event with a reservation's UID, unless that reservation came from an event that had a closure.
- Whether a reservation came from an event that had a closure goes by the UID. For this, an unnamed copy or ruled echo that's all off sale counts as a closure. It lasts while that event is unnamed and has a night off sale, or the reservation is missing, or is unlisted on its check-out day. It ends if the event's last closure is ruled a `reservation`. After that, the guest may move or extend off sale like any other.
- An entry stands for an unnamed reservation that has its UID, or else its summary and very nights. One that's partly on sale may also be joined to a closure. But an event that has had a closure only stands for a missing one by its UID. If no entry does, the reservation isn't missing and the feed isn't empty, each of its nights goes to one unnamed entry that covers it, first to those with a night on sale.
- No piece of an event whose summary names a guest is a closure by `window`, even beyond a marked block.
- What's left beside a closure isn't padding if it has all of an unnamed reservation that nothing else carries on, unless it was padding already.
- An echo's nights beyond the horizon of its feed's newest snapshot don't put it up for review.
- A `closure` ruling is accepted, reported and kept as an `echo` ruling is. So if it's back after a blank calendar that was held, it's an inferred `uid` echo.
- If a snapshot drops a reservation and first lists a copy with the same nights and summary, that's the reservation under a new UID.
- A copy is only known by its UID if that has an "@" or at least 16 bytes. It can't name a guest where its original didn't, unless it has the same summary. Whichever site reported it first has the original. For this, a feed remembers its last 1,000 canceled, moved or renamed stays, and its last 1,000 echoes that were dropped, were ruled reservations or were part of a longer event.
- A site's own reservation isn't taken for a copy when it moves, is joined to another or is reinstated, and nor is a closure that it lists again. But if it lists a dropped echo again with no block or padding to explain it, and another site had copied that, it's a copy.
- A named guest's returned copy is still an echo if she moves, or if the site drops it and lists it again. One that was a reservation, since no other site had reported it, is canceled once one does, unless it was ruled a `reservation`.
- If a missing reservation names no guest, its site may be sent a block for its nights. An unnamed entry that covers that block only brings it back if it has its UID.
- A block that left a copy or a ruled entry whole in one snapshot doesn't make reservations of its pieces in the next.
- A ruling lasts while the site lists the entry with those dates. A guest with no UID is known by their summary. If several entries have the UID and dates, it applies to the first. There's none on a marked copy, or on a feed with a missing reservation. A ruled echo isn't up for review.
- Blocks that touch are exported as one, with no names. A fetch ignores `Idempotency-Key`.
- A property has at most 20 feeds. A snapshot has at most 4 MiB, 1,000 upcoming events counting its echoes, 1,000 reservations once its echoes are taken out, and UIDs of 1,024 bytes. A feed has at most 5,000 reservations, counting the missing ones, and an upload that would add more gets 422 until an operator confirms. A site has at most 50 phrases of 100 bytes.
- A guest's name has at most 200 bytes, and a longer summary is cut to that. A direct booking's can't be empty, or only white space.
- A property lists its first 1,000 clashes, with `has_more`, and keeps its latest 10,000 changes.
- An upload's reply lists its feed's first 1,000 clashes, with `has_more`. They're read once the upload is saved, so they may show a change that raced with it. A retry with the same `Idempotency-Key` gets the first `outcome` and `changes`, with the clashes as they stand now. But if those changes took over about 1 MB, it gets 409 `already_done`, and should be sent again without the key.
- In a connector's `clashes`, another channel's block has a blank `summary` if it says more than a usual phrase, since it may be "Blocked for Bea".

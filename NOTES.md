# Notes

## Rules that must always hold
README.md explains the words, and lists the known faults that break some of these rules.

1. A direct booking is never accepted for a night that's already taken.
2. Uploading the same snapshot twice changes nothing. With nothing else changed, nor does the same calendar under a newer `taken_at`, apart from README.md's limits.
3. An older snapshot never overrides a newer one.
4. An echo never keeps a canceled reservation alive, or hides an empty feed, even when it reaches a site by way of another.
5. A reservation that vanished when its feed went empty keeps its nights until the site accounts for it or an operator confirms. A guest with another UID and other nights never frees them.
6. Every taken night is closed on the other sites, and no free night is.
7. Every real double booking is listed as a clash, and an echo never is.
8. A guest whom a site lists holds their nights, even while its feed awaits confirmation, up to the feed's limit.
9. A ruling changes only the entry that it names.
10. A connector's replies and a blocking calendar reveal no name of another channel's guest.
11. Padding holds no night, and closes none on another site.
12. A named guest is never taken for padding.
13. A closure holds no night, closes none on another site, and never hides an empty feed.
14. A window never frees a night of a reservation that its site still lists.
15. Only a ruling can make a named guest a closure.
16. An upload's reply lists every clash that its feed is in, up to the limit, and no other.
17. Reporting clashes changes nothing that's stored.
18. A known guest who extends by their check-out day holds all of their nights. The exception, which is among README.md's limits, is an unnamed guest whose own event has had a closure, and who extends onto nights that are off sale.

## Other rules

### Setup and bookings
- Names of properties and sites are 1 to 64 lower-case letters, digits and hyphens. Neither they nor their feeds can be removed, and a time zone can't be changed.
- A property has at most 20 feeds, lists its first 1,000 clashes, and keeps its latest 10,000 changes. A site has at most 50 phrases of 100 bytes.
- "Today" is the date at the property. A direct booking can't begin before it, and is accepted even if a feed has never been uploaded. Its guest's name has at most 200 bytes, and can't be blank.

### Reading a calendar
- Snapshots are ordered by the `taken_at` that their connector sends, so an old calendar with a new time can't be caught. It may be at most 5 minutes ahead. A different calendar with the newest snapshot's `taken_at` gets 409.
- A snapshot has at most 4 MiB, UIDs of 1,024 bytes, and 1,000 reservations once its echoes are taken out. A summary is cut to 200 bytes.
- A calendar that's cut off, or has a recurring or unreadable event, is refused whole, with the line's number.
- Events with the same UID, summary and dates are one event, even if they have no UID. Those that are over are ignored.
- Times of day become dates at the property. An event from midnight to midnight, or in an unknown zone, keeps its dates as written. One within a single day takes that night.
- An entry is unnamed if its summary is blank, or its only word is "block", or it has one of its site's phrases, or "blocked", "busy", "closed", "not available" or "unavailable", as whole words. A vowel sign or an accent is part of its word, in any script, even when it's a separate character.

### Following reservations
- A listed reservation is followed by its UID, or else by its summary together with a night that it keeps. A missing one, or any in an empty feed, needs its UID, or its summary together with the same nights from today on. One that's listed as `STATUS:CANCELLED` is canceled, unless an upcoming event has its UID too, and isn't its returned copy.
- A stay that's over is extended by an entry that has its UID and tonight, in a snapshot that's in time. That holds even if it was missing, or an earlier extension was dropped. Its UID on later nights is a `new` reservation, which may then move to tonight.
- An unnamed reservation that's all off sale doesn't stop its feed from being empty.
- A blank calendar that makes reservations go missing isn't believed about echoes either. If the site lists them again before a confirmation, they're still echoes, but a ruled echo or closure is then only an inferred echo, with evidence `uid`. A feed with no reservations can't be held, so its blank calendar is believed.

### Blocks and marks
- Blocks that touch are exported as one. A fetch ignores `Idempotency-Key`.
- A site is sent no block for its own unnamed reservations' nights, since that block's echo would keep them alive. So if a clash is settled by canceling there, the site can sell those nights until its next upload and fetch. It may be sent one for a missing reservation's, so an unnamed entry that covers that block only brings the reservation back if it has its UID.
- A block explains one copy of each of its nights, besides any that came from another site's feed. While the site still has the block, its echo stays the echo, even if the site stops showing the block's other nights, and an unnamed entry that comes later is a reservation. Once withdrawn, it stops explaining any when a later snapshot no longer shows all of it.
- A mark is believed even if no such block was exported. What's left of a marked event, once its block is taken out, counts as unnamed. But if the event names a guest, no piece of it is a closure by `window`, and it isn't padding for as long as it's whole.
- An event with the very UID and summary that we exported is its site's own echo, even if it came by way of another site, so a second unnamed entry on those nights is a clash. Padding with that UID is the site's own too. A marked event with any other UID or summary, that another site reported first, is a copy of that site's echo.

### Copies
- A copy is only known by its UID if that has an "@" or at least 16 bytes. It can't name a guest where its original didn't, unless it has the same summary. Whichever site reported it first has the original. For this, a feed remembers its last 1,000 canceled, moved or renamed stays, and its last 1,000 echoes that were dropped, were ruled reservations or were part of a longer event.
- A site's own reservation isn't taken for a copy when it's copied, moves, is joined to another or is reinstated, and nor is a closure that it lists again. But if it lists a dropped echo again with no block or padding to explain it, and another site had copied that, it's a copy.
- A returned copy is still an echo if its guest moves, or if the site drops it and lists it again. One that was a reservation, since no other site had reported it, is canceled once one does, unless it was ruled a `reservation`.

### Closures
- An unnamed entry's off-sale nights are a closure, once its other echoes are out and before its padding is. That leaves out an event with a reservation's UID, unless it has had a closure, and the nights of an unnamed reservation that the entry stands for. With no notice and no horizon nothing is off sale, even if the snapshot's date is tomorrow.
- Having had a closure goes by the event's UID, and an unnamed copy or ruled echo that's all off sale counts as one. It lasts while that event is unnamed and has a night off sale, or its reservation is missing, or is unlisted on its check-out day. It ends if the event's last closure is ruled a `reservation`.
- An entry stands for an unnamed reservation that has its UID, or else its summary and very nights. One that's partly on sale may also be joined to a closure. But an event that has had a closure only stands for a missing one by its UID. If no entry does, the reservation isn't missing and the feed isn't empty, each of its nights goes to one unnamed entry that covers it: first to those with a night on sale, and last to those that were padding.

### Padding
- Padding stays padding when its block is over, or that block's echo is ruled an echo or comes to be taken for a copy. Where fetched blocks overlap, it goes by a current one that's echoed exactly, or else by those that are shown in full.
- What's left beside a closure isn't padding if it has all of an unnamed reservation that nothing else carries on. But once it's been padding, an entry doesn't carry on a reservation in that way, or one that had another UID.

### Rulings and retries
- If several entries have a ruling's UID and dates, it applies to the first. A named guest with no UID is then known by their summary.
- A ruling on one piece of a split block leaves the others echoes. A block that left a copy or a ruled entry whole in one snapshot doesn't make reservations of its pieces in the next.
- An upload's clashes are read once it's saved, so they may show a change that raced with it. A retry with the same `Idempotency-Key` gets the first `outcome` and `changes`, with the clashes as they stand now.

# Notes

## Open questions about the spec
1. **What is an event that has no mark of ours, names no guest, and has the dates of a block that its site had fetched?** It could be our block with a new identifier, or a booking on a site that hides its guests. Nothing in the feed tells them apart. It's taken for an echo, and holds no dates. If it outlives the block, it's listed for review, and an operator can rule that it's real.
2. **Is a feed "empty" when only echoes and past stays are left in it?** Here it is, so that an echo can't hide that a site lost all of its own reservations. The price is that canceling a site's last reservation needs a confirmation, unless the site lists it as `STATUS:CANCELLED`.
3. **What makes a snapshot older?** Calendars carry no time that can be trusted, so the connector has to say when it read the site. A connector that sends an old calendar with a new time can't be caught.
4. **Should a site be sent a block for nights that it shows as closed itself, without naming a guest?** It isn't, because once that reservation was canceled, the block's echo would pass for it and keep it alive. So if a clash is settled by canceling there, the site can sell those nights until its next upload and fetch.

## Rules that must always hold
1. A direct booking is never accepted for a night that's already taken.
2. Uploading the same snapshot twice changes nothing.
3. An older snapshot never overrides a newer one.
4. An echo never keeps a canceled reservation alive.
5. A suddenly empty feed frees no dates until an operator confirms it.
6. Every taken night is closed on the other sites, and no free night is.
7. Every real double booking is listed as a clash, and an echo never is.

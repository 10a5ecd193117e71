# Reviews

## 2027-01-08, at 5f2ce86
Dates are days from today, from check-in to check-out. An event's summary is "Not available" unless one is given, and each upload has a newer `taken_at`. Every case below was seen on the built server.

**Tried:** odd iCalendar (time zones, durations, years 0 and 9999, control characters, bad lines), strangers and a connector on others' routes, retries with an `Idempotency-Key`, racing bookings and uploads, a kill and restart, 4 MiB calendars, and 1,500 properties with 450,000 reservations. Those found no bug. Also twelve feeds across a real midnight, and the simulated sites with hidden guests, padding and windows together, which the tests don't combine.

### Bugs, worst first

**1. An unnamed guest who extends on their check-out day loses their nights, which can then be sold again.**
- Input: air lists `g@air`, -3–0, and `z@air`, 30–34, and both are reservations. Give air a notice of 2. Let midnight pass at the property, so that it's the check-out day. `GET FEED` still shows `g@air` as a reservation. Air uploads `g@air`, -3–2, and `z@air`.
- Right: air holds 0–2. README.md says that an event with a reservation's UID gets no closure, and that a guest who extends off sale holds all of their nights. Rule 14 says so too. A guest who extends a day earlier is `moved`.
- Seen: `applied`, with no changes. `g@air`, -3–2, is a closure by `window`, the other sites get no block, and `/reviews` is empty. A direct booking for 0–2 gets 201 while the guest is in the house, and makes no clash.
- The same happens, with a notice of 3, if the snapshot was taken 20 seconds before midnight and arrives just after it. With no window, a padding of 1 and an echoed block on 1–5, `g@air`, -3–1, becomes `padding`, and 0–1 can be booked. A named guest keeps their nights, but is reported as `new`, with another id.

**2. The same calendar, uploaded again, turns a six-month closure into a reservation.**
- Input: air uploads `w@air`, 180–366, and `z@air`, "Zed", 40–44. Give it a horizon of 180, and rule `w@air` a `closure`, as README.md advises. Air uploads a blank calendar, which is `held`. It then sells 176–180, and uploads `w@air`, 176–366, with Zed, twice.
- Right: the first reports 176–180 `new`, and the second changes nothing. Nothing holds 180–366 (SPEC.md, and rules 2 and 13).
- Seen: the first reports 176–180 `new`, and lists 180–366 as a `uid` echo. The second reports it `moved` to 176–366. The other sites are sent that whole block, a direct booking for 200–204 gets 409, and `/reviews` is empty.
- It also happens with no blank calendar, if the ruling was `echo`. And it happens with no ruling: air and bkg both have a horizon of 180. Bkg uploads `w@bkg`, 180–366. Air uploads `w@air`, 180–366, with a copy of `w@bkg`, and then only `j@air`, 176–366, twice.

**3. Two sites' padded echoes keep each other's canceled stays alive.**
- Input: air and bkg both have a padding of 1, and give every event a new UID in each calendar. Air uploads a guest on 10–11, and bkg one on 11–12. Both fetch. Air uploads its guest and its padded echo, 10–13. Bkg uploads its guest and its echo, 9–12. Both guests cancel, so from then on air uploads only 10–13, and bkg only 9–12, with fetches between.
- Right: both stays are canceled, or their feeds are `held`, and the nights come free. SPEC.md says that an echo never keeps a canceled reservation alive, and names changed identifiers. See also rules 4 and 11. With UIDs that don't change, both are canceled.
- Seen: every upload is `applied`, with no changes. After four rounds air still holds 10–11 and bkg 11–12, and each is still sent the block that causes it. A third site is sent 10–12, a direct booking gets 409, and there's no clash or review.
- It also happens with steady UIDs, if each site joins its guest and the echo into one event.

### Gaps for the owner to decide
Each follows a rule in README.md or NOTES.md, but could hurt.

**Nights can be sold twice, with nothing in `/clashes` or `/reviews`:**
- *One unnamed guest near tonight defeats the guard on empty feeds.* Air has `g@air`, 1–3, and Ann, 20–24, and then a notice of 2. It loses both guests, and uploads just its closure, 0–2. That's `applied`, Ann is `canceled`, and her nights can be booked. This can happen whenever an unnamed guest is staying or about to arrive. One owner's block that's left in a calendar does the same.
- *Padding can cancel a guest who is already known.* Air has a padding of 2, and `g@air`, 14–15. Book Dora for 10–14. Air fetches, and joins the two as `g@air`, 8–16. The guest is reported `canceled`, and 14–15 can be booked.
- *A new unnamed guest holds nothing* if they're inside the notice, inside a block's padding, or on the very dates of a ruled closure. "Busy Philipps" counts as unnamed. On a fetched block, they're only up for review once its nights are free.
- *A named guest with a mark in their description holds nothing,* and a ruling on them gets 409.
- *A site that reuses UIDs frees a missing guest.* UID `1`, Ann, 10–14, goes missing, and UID `1`, Bea, 30–34, counts as her move.
- *One site's own double booking isn't listed* if either entry is unnamed, or if the two have no UID and the same summary and dates.
- *Whole days written as `T000000Z` to `T235959Z` are a day early in Los Angeles,* so the last night is free.

**A real guest is only up for review:** if vrbo reports its copy of Ann before air reports her, and later drops it, her nights can be booked although air still lists her.

**An echo becomes a reservation.** It then clashes with its original, or outlives it. Its site also stops being sent that block, and so may sell the nights:
- The connector's clock is 3 seconds slow, and it reads the calendar just after the site's fetch.
- The site's calendar ends partway through a block, as with 300–365 of 300–400, even with a horizon of 365.
- The site lists our block, and also another site's echo of it under a new UID.
- The echo of a withdrawn block vanishes for one snapshot and comes back, where that snapshot had only closures, or was blank on a feed with no reservations.
- The echo was called "Reserved" before that became a block phrase.

**Small:** a retry with an `Idempotency-Key` gets 409 `already_done`, and no clashes, if the first reply was very large (1.4 MB did, and 0.9 MB didn't). NOTES.md doesn't say so. Sending it without the key gives `repeated`.

## 2027-01-08, at 4c19bf8
A second review, of what the first left out. Dates and summaries are written as above, and every case was seen on the built server. In the bugs, air also lists Zed, 40–44, and vrbo lists Yan, 50–54, unless it says otherwise.

**Tried:** data saved by three earlier builds, with held feeds and rulings; paging through 700 properties and a full history; 400 large uploads, for growth on disk; odd zone names and forms of `taken_at`; an `Idempotency-Key` reused on another request; `HEAD` on a calendar link; and a horizon that rolls for five days. Those found no bug. Also sites that copy each other both ways, phrases in other scripts, and about 5,000 random scenes that rule on entries and then send the same calendar again. No such repeat freed a night, but some undid a ruling.

### Bugs, worst first

**1. A copy that comes back to its own site keeps a canceled stay alive, and hides an empty feed.**
- Input: air and vrbo import each other's feeds, keeping the UIDs. Air uploads `a@air`, "Ann", 10–14. Vrbo uploads its unnamed copy, `a@air`, 10–14. Air uploads Ann and its copy of that copy. Ann cancels, so from then on each site uploads just the unnamed `a@air`, with fetches between.
- Right: air's unnamed entry has the UID and nights of vrbo's echo, so it's an echo, and Ann is canceled. SPEC.md and rule 4 say that an echo never keeps a canceled reservation alive, even by way of another site.
- Seen: the copy is reported `new` beside Ann. When Ann goes, it's the copy that's reported `canceled`. Three rounds later air still holds 10–14, a third site is sent that block, a direct booking gets 409, and there's no clash or review. Listing Ann as `STATUS:CANCELLED` doesn't free the nights either.
- If air instead loses both Ann and Zed, and lists only the copy, that's `applied` and not `held`. Zed is canceled with no confirmation, and a booking for 40–44 gets 201.
- While both are listed, an `echo` ruling lands on Ann, and the same calendar then undoes it.

**2. A named guest is taken for a block when a site's phrase is in Hindi or Thai.**
- Input: give air the block phrase "बंद" (*band*, "closed") and a notice of 2. It uploads `g@air`, "बिंदु शर्मा" (Bindu Sharma), 0–2.
- Right: she's `new`, and holds 0–2. NOTES.md says that phrases match as whole words, and her name doesn't have that word, even as a part. See also rules 8 and 15.
- Seen: she's a closure by `window`. Vrbo is sent no block for her, a direct booking for 0–2 gets 201, and there's no clash or review.
- With no window, on a fetched block for Dora's 10–14, she's a `dates` echo and there's no clash. "राम" there is a clash. The Thai phrase "ปิด" hides "ปูดี" in the same way. Even a usual phrase hides "Jan Busý", if its accent is a separate character (U+0301).

**3. A reinstated guest is taken for a copy of her own copy.**
- Input: air uploads `a@air`, "Ann", 10–14, and vrbo uploads the same event as a copy. Ann moves to 20–24, which vrbo reports first, and then air. She cancels, and both drop her. Air then lists her again on 20–24.
- Right: she's `new`, as she is if air was first to report the move. NOTES.md says that a site's own reservation isn't taken for a copy when it moves or is reinstated. No other site lists her.
- Seen: no changes. She's a `uid` echo, a third site is sent no block for her, and a direct booking for 20–24 gets 201. She's in `/reviews` until that booking, which takes her out of it.

**4. A ruling on one piece of an event undoes the ruling on another.**
- Input: book Dora for 10–14. Air fetches, and uploads `e@air`, 10–40. Rule 14–40 a `closure`, which outlasts another upload. Then rule 10–14 a `reservation`, and upload the same calendar again.
- Right: no changes. Air holds 10–14, and 14–40 is still a closure. A ruling lasts while the site lists the entry, and changes only the entry that it names (rules 9 and 13).
- Seen: the reservation is `moved` to 10–40, and the closure is gone. Vrbo is sent those 26 nights, and a direct booking for 20–24 gets 409. An `echo` ruling is lost in the same way. Unlike the first review's bug 2, it needs no window.

### Gaps for the owner to decide
Each follows a rule or looks deliberate, but could hurt.

**A double booking isn't listed, or a guest's night is sold:**
- *A block that begins tonight hides an unnamed guest who arrives tomorrow.* Book Dora for 0–4. Air fetches, and uploads `g@air`, 1–4. That's a `dates` echo, with no clash, though the same case ten days later is a clash. A test asks for this, but README.md says that an echo shows all of its block, and NOTES.md gives no exception.
- *A site that's a day ahead frees tonight.* It's evening in Los Angeles, and already tomorrow in UTC. Air drops past nights, so Ann's 0–4 becomes 1–4. She's `moved`, and tonight can be booked while she's in the house. The same trimming undoes a ruled closure, and makes a clash of another site's copy.
- *A mark takes nights from a guest who is already known.* Air's `g@air`, 12–16, clashes with Dora's 10–14. Air joins the two as 10–16, under our block's UID. The guest is `moved` to 14–16, and the clash is gone. If Dora cancels, 12–14 can be booked, with no review. Without the mark, the guest and the clash both stay.
- *Two sites that make their UIDs from the dates hide each other's guests.* With the same UID, such as `20400310-20400314`, and the same nights, vrbo's Bea is a copy of air's Ann, although the names differ.

**Nights stay closed:**
- *Two properties with linked calendars keep a canceled booking alive.* One's marked block is a reservation in the other's feed, and that one's block comes back as a reservation in turn. Nothing is in `/reviews`.
- *A ruling on a named entry is lost when its UID changes.* So on a site that changes UIDs, an echo called "Dora" is a clash again at the next upload.
- *Some spellings of a phrase don't match,* so the echo is a clash: "KAPALI" for "kapalı", "ΚΛΕΙΣΤΟ" for "κλειστό", and "não disponível" with its accents as separate characters.
- *`STATUS:CANCELLED` needs a UID.* A site's last guest who has none is `held`, though NOTES.md says that this needs no confirmation.

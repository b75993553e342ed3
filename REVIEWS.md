# Reviews

## 2027-01-07, at 223aeaf

**No bug was found.** All of this was tried on the built server:
- 360,000 random bends, with extreme tooling, springbacks, tolerances and offsets, against a separately
  written model of the same geometry. Every depth and refusal agreed, and every nearest angle got a depth.
- Odd names, numbers and paging cursors. Strangers, another shop, keys on a session's routes, wrong join
  codes, and old sessions and keys after a new password.
- Repeated jobs and measurements: at once, after a kill, under a new key and across an upgrade.
- The quotas of parts and springbacks, with 100 of the largest jobs and with 100,000 one-part jobs, and a
  kill while each was queued. A small shop's job took at most 0.11 s, and memory peaked at 241 MB.
- An upgrade from before the inside radius, with 29 large jobs queued and seven kills as it started.
  Nothing was lost.
- A journal that's cut short, damaged or missing, and a second server on the same data, which all refuse
  to start. Data that's reached through a link opens.

### For the owner to decide
Each of these follows NOTES.md or the ticket, but could hurt a shop. S235 and the bracket are README.md's.

1. **Setting an offset corrects twice for an error that springback has already learned.** On a press that
   stops 0.10 mm short, with the offset still 0, the bracket's right angle comes out at 91.30°. Report that
   five times, and the springback goes from 1.50 to 2.76. Then set the offset to 0.10. A target of 120° gets
   4.27 and "119.99°", but by the model that press bends it to 119.16°, outside the tolerance of 0.5°. The
   right angle is refused as `bottoms_out`. Measuring a sheet from before the offset was set teaches the
   same error again. New measurements wear it off, one setup at a time, but the only reset is to delete the
   material, and README.md gives no warning. Should it, or should a shop be able to forget a springback?
2. **Whoever has a stolen session can keep the shop from changing its password.** From that session, send
   `POST /keys` with a wrong password ten times a second. The owner, at another address and with the right
   password, got 429 from `POST /password` on all 8 tries in 100 s. The stolen session still read the jobs,
   and set the offset to 2. No other route ends another session. Should sessions share those tries?
3. **One wild measurement can leave a shop with no right angle.** Report 99 for the bracket's 90°. The
   springback moves by its step to 2.00, and a new right angle on that 88° die is `bottoms_out` at 90.13°.
   A refused bend can't be measured, so the shop has to measure an older sheet or a more open bend, narrow
   the bounds, or delete the material. Should a measurement be possible to take back?
4. **A job that's sent again after it was deleted is accepted, and never gets a sheet,** if it has the same
   `Idempotency-Key`. The reply is the first one, 202 `queued`, and its id gets 404. That's usual for a
   retry, but would catch planning software that uses an order's number as the key. README.md doesn't say
   so, or that the library keeps a key for only a day.
5. **A safe bend is refused for its offset,** which is NOTES.md's open question. At 0.10 and a safe depth of
   6.30, the right angle travels 6.24, and gets `past_safe_depth` at 90.53°. README.md does warn of this.

## 2027-01-07, a second review, at a5b5062

**No bug was found.** This looked where the first review didn't, on the built server:
- Full memory (`STET_MEMORY=256M`), with a kill, deletions and a restart. Writes failing for want of room,
  by a limit on the size of files, since no disk was really filled. Nothing that was accepted was lost.
- 500 shops sending jobs of 20, 200 and 1,000 parts at once. A one-piece job typically took 2 s behind the
  first kind and 0.02 s behind the others, and at worst 8.6 s, while 500 of the largest were arriving.
- One shop on 200 connections, reading sheets, asking for trials, sending and deleting jobs, passing its
  quota, or moving the bounds of 10,000 springbacks. Another shop's one-piece job took at most 0.35 s.
- A press modelled separately, with a known percentage and springback, on 900 ordinary setups. All 820
  trials that got a percentage got the right one, learning settled within 0.03°, and 33,000 predicted
  angles agreed. Trials that would have bottomed out are left out of that count, and are point 1 below.
- 3,000 wild and ordinary measurements from 32 callers at once, which all counted and kept to the step and
  bounds. Paging while jobs come and go, and one `Idempotency-Key` on other routes, bodies and shops.
- The largest job indented and escaped, repeated fields, exponents, and 20,000 dies with a safe depth of 0.
- An upgrade from the first release (1ec587b), killed with 12 jobs queued. Sheets, keys and springbacks were
  kept, though a springback list's cursor from before it starts again at the first page. The old build then
  refuses the data, and does it no harm.
- The data's folder or files removed or replaced while in use. Writes then get 503.

### For the owner to decide
Each of these follows README.md or NOTES.md, but could hurt a shop. The first review's five are still open.

1. **A trial that bottomed out gets a wrong percentage, with no warning.** Put S235 at 0%, as a new material
   is, for steel that really takes 16%. The bracket's 90° gets 6.92, which drives that steel onto the die's
   faces, so by the model it comes out at 89.51°. That looks like a good bend, and asking for its radius gets
   200 with 6.8%. At 6.8%, sheets say 99.99° and 120.01° for bends that come out at 93.65° and 116.47°. Trials
   at 92° and 95° get 9.7% and 13.7%, while those at 100° and 120° get 16%. README.md advises about 120°, but
   doesn't say that a sharper trial can get a wrong answer. Should a trial be refused when its angle is
   about the one at which the sheet bottoms out, since any larger percentage would explain it too?
2. **After the memory has been full, jobs stay queued for up to ten minutes more, with the server idle.** At
   256M, four shops had 275 of the largest jobs accepted, and only 24 were solved. After 18 minutes the
   server was restarted with 4G. It solved nothing for 9 minutes, and then all 251 in 45 s. Making room by
   deleting jobs left a wait too. NOTES.md says only "until there's room". Should the wait between tries be
   shorter, or end at a restart? README.md doesn't name `STET_MEMORY` either.
3. **A springback that's held at its bound isn't pointed out.** With steel that springs back 4.5° and S235's
   bound of 3°, the bracket's 120° settles at 4.18 and "120.00°", and comes out at 120.95°. Reporting that
   gets 200 each time, and the only sign is that the springback stays at 3.00. SPEC.md asks for the bound.
   Should the reply say that it was reached?

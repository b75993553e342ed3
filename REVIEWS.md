# Reviews

## 2027-01-07, at 223aeaf

**No bug was found.** All of this was tried on the built server:
- 360,000 random bends, with extreme tooling, springbacks, tolerances and offsets, against a separately
  written model of the same geometry. Every depth and refusal agreed, and every nearest angle got a depth.
- Odd names, numbers and paging cursors. Strangers, another shop, keys on a session's routes, wrong join
  codes, and old sessions and keys after a new password.
- Repeated jobs and measurements: at once, after a kill, under a new key and across an upgrade.
- The quotas of parts and springbacks, with 100 of the largest jobs and with 100,000 one-part jobs, and a
  kill while each was queued. A small shop's job took at most 0.11 s, and memory peaked at 241 MB.
- An upgrade from before the inside radius, with 29 large jobs queued and seven kills as it started.
  Nothing was lost.
- A journal that's cut short, damaged or missing, and a second server on the same data, which all refuse
  to start. Data that's reached through a link opens.

### For the owner to decide
Each of these follows NOTES.md or the ticket, but could hurt a shop. S235 and the bracket are README.md's.

1. **Setting an offset corrects twice for an error that springback has already learned.** On a press that
   stops 0.10 mm short, with the offset still 0, the bracket's right angle comes out at 91.30°. Report that
   five times, and the springback goes from 1.50 to 2.76. Then set the offset to 0.10. A target of 120° gets
   4.27 and "119.99°", but by the model that press bends it to 119.16°, outside the tolerance of 0.5°. The
   right angle is refused as `bottoms_out`. Measuring a sheet from before the offset was set teaches the
   same error again. New measurements wear it off, one setup at a time, but the only reset is to delete the
   material, and README.md gives no warning. Should it, or should a shop be able to forget a springback?
2. **Whoever has a stolen session can keep the shop from changing its password.** From that session, send
   `POST /keys` with a wrong password ten times a second. The owner, at another address and with the right
   password, got 429 from `POST /password` on all 8 tries in 100 s. The stolen session still read the jobs,
   and set the offset to 2. No other route ends another session. Should sessions share those tries?
3. **One wild measurement can leave a shop with no right angle.** Report 99 for the bracket's 90°. The
   springback moves by its step to 2.00, and a new right angle on that 88° die is `bottoms_out` at 90.13°.
   A refused bend can't be measured, so the shop has to measure an older sheet or a more open bend, narrow
   the bounds, or delete the material. Should a measurement be possible to take back?
4. **A job that's sent again after it was deleted is accepted, and never gets a sheet,** if it has the same
   `Idempotency-Key`. The reply is the first one, 202 `queued`, and its id gets 404. That's usual for a
   retry, but would catch planning software that uses an order's number as the key. README.md doesn't say
   so, or that the library keeps a key for only a day.
5. **A safe bend is refused for its offset,** which is NOTES.md's open question. At 0.10 and a safe depth of
   6.30, the right angle travels 6.24, and gets `past_safe_depth` at 90.53°. README.md does warn of this.

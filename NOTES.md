# Notes

## Rules that must always hold
1. A depth on my setup sheet is a whole number of hundredths of a millimetre. At the inside radius that
   its sheet shows, it gives a predicted angle, after springback, within my tolerance of the target, and
   stops before the sheet bottoms out or pinches. Neither it nor its travel is past my die's safe depth.
2. If my tooling can't reach a target, I'm told the nearest angle that it can reach, and get no depth.
3. A learned springback stays within the bounds that I set for the material, and one measurement
   moves it by no more than the step that I allow.
4. A measurement changes no depth at another inside radius, and none at all if its bend's target is more
   open than 135°.
5. Once I've forgotten a material's springback, its new jobs get the depths that they would if it had
   never been measured.
6. Changing the offset never changes a sheet that I already have, or what measuring it teaches.
7. A trial whose sheet lay on both faces of the die, with a springback within my bounds, never gets a
   percentage.
8. A job that was accepted gets its setup sheet, even if the server crashes.
9. Another shop's backlog doesn't hold up my one-piece job.
10. No other shop can see or change my jobs, my settings or what was learned from my measurements.
11. While a join code is set, nobody gets an account without it.
12. Once I've logged out everywhere or changed my password, no earlier session or key gets into my shop.
    Nor does a password that I've replaced.

## Other rules
### Numbers and names
- A number with too many places is refused, and not rounded. Sizes take three, depths and angles
  take two, and a percentage takes one. src/units.stet has their ranges. A shoulder's radius can't be
  larger than the V opening.
- `radius_percent`, `inside_radius_mm` and `ram_offset_mm` may be left out, but like other fields can't
  be null (400). Any size, angle or offset may be sent in quotes, and has the same limits.
- No material is built in. A material's name has 1 to 64 bytes and no slash, and its case matters.
- A springback may be negative, down to -10°, for a press that bends further than predicted.
- A page of a list has 1 to 200 items, and 50 unless `limit` says otherwise.

### Jobs and sheets
- A part has one thickness, one set of tools and one inside radius. One that needs a tool change is
  sent as two. Each part gives its die's safe depth, and a die is 88° unless it says otherwise.
- A part gets the depths and refusals that a punch of its inside radius would.
- A percentage of the V opening is rounded to the nearest thousandth of a millimetre, with halves
  going up. A radius that a part gives is used even if the percentage would give a larger one.
- A job uses the tolerance, the offset, the percentage and the springback of the moment when it was
  sent, and its sheet never changes. To use what has been learned since, send it again.
- Jobs of up to 20 parts, of up to 200 and of more wait in three separate lines, so a job may pass a
  larger one from its own shop. In each line, it may wait for a job from each other busy shop.
- A job's bends all appear together, when it's done. A refused bend doesn't affect the others, but a
  part that's invalid (400) or has an unknown material (422) refuses the whole job.
- A sheet's angles are rounded to 0.01°, and the tolerance applies to the rounded angle. A refusal's
  nearest angle is rounded up at the deepest stroke, so that asking for it always gets a depth.
- A target past the deepest stroke is refused, however little it misses by.
- With a positive offset, a refusal is always that of a die with that much less safe depth, so that its
  nearest angle can be set. A negative offset changes no refusal, and may take a depth below zero.
- If the offset is more than the whole safe depth, the punch can't reach the sheet. Every bend is then
  refused with 180° as the nearest, and a target of 180° gets the safe depth itself.

### Measurements and trials
- A measurement or a trial goes by its sheet's travel, which is that sheet's depth less its offset.
  Changing the offset forgets no springback.
- A bend can't be measured (409) if it has no depth, if the shop no longer has a material of its name, or
  if it's predicted to stay flat at 180°. Those come before `too_slight`, which a slight bend gets even
  at the quota of springbacks, since it would add none.
- An old sheet teaches whichever material now has its name, even one that was deleted and added again,
  or whose springback has been forgotten since.
- A measurement moves the springback by half of its miss, which is how far it is from the angle that
  today's springback predicts for that travel. The step and the bounds then apply.
- Tooling is known by its punch radius, V opening, V angle and shoulder radii, in either order. The
  safe depth isn't part of it.
- An inside radius has the same springback whether it came from the punch, the percentage or the part.
  Each radius starts from the initial springback, and changing the percentage forgets nothing. Bounds,
  deleting, forgetting and the quota cover every radius.
- Narrowing a material's bounds pulls what was learned inside them at once, even by more than a
  step. A new initial springback only affects setups that haven't been measured.
- Deleting a material forgets what was learned for it. Deleting a job doesn't. Forgetting frees that
  share of the quota, and answers 204 even if nothing was learned.
- A trial gets the smallest of the percentages that tie for the nearest angle, and ignores a radius that
  its part gave.
- A trial is `too_sharp` if its angle is at most its sheet's tolerance over the one that a sheet opens to
  from both faces of the V. That's 180 − (180 − the die's angle) × 90 / (90 + the material's present highest
  springback), rounded to 0.01° with halves going up. It can still be reported as a measurement.
- A trial saves nothing, so it ignores an `Idempotency-Key`.

### Accounts and quotas
- A sign-up that lacks the join code gets 403 `bad_join_code` before its name or password is looked at.
  Shops that have already joined don't need the code. With one that's too short, the server won't start.
- A key gets 401 on a route that needs a session.
- A new password has to be one that signing up would take, so it can't be the shop's name. It may be one
  that the shop has had before, and still ends every session and key. The shop keeps its data, and its
  queued jobs.
- After several wrong passwords on `POST /password` and `POST /keys` together, a shop gets one try
  every 30 s, and otherwise 429, whichever of its sessions sent them. Logging out everywhere doesn't
  reset that.
- `POST /logout_all` ignores an `Idempotency-Key`, so each call ends the sessions and keys of its moment.
  Wrong passwords never get it refused, and the shop keeps its password, its data and its queued jobs.
- A shop may keep 100,000 parts, 1,000 materials and 10,000 learned springbacks. Past that it gets
  409, and nothing is deleted for it. There's no quota for all shops together.

### Older data
- Data from before the offset gets an offset of 0 for its shops, sheets and queued jobs. Data from before the
  inside radius gets 0% for its materials, and the punch's radius for its sheets and springbacks.

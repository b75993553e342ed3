# Notes

## Open questions
- **Which bending model?** The sheet wraps the punch's nose, and runs straight from there to each
  shoulder. The larger radius that a sheet takes in a wide V, and the flex of the machine, aren't
  modeled. Springback absorbs what it can of them. Nothing has been compared with a real press.

## Rules that must always hold
1. A depth on my setup sheet gives a predicted angle, after springback, within my tolerance of the
   target.
2. A depth is a whole number of hundredths of a millimetre, and never past my die's safe depth.
3. If my tooling can't reach a target, I'm told the nearest angle that it can reach, and get no depth.
4. A learned springback stays within the bounds that I set for the material, and one measurement
   moves it by no more than the step that I allow.
5. A job that was accepted gets its setup sheet, even if the server crashes.
6. Another shop's backlog doesn't hold up my one-piece job.
7. No other shop can see or change my jobs, my settings or what was learned from my measurements.
8. No measurement of a bend whose target is more open than 135° changes any depth that I'm given.
9. While a join code is set, nobody gets an account without it.
10. Once I've changed my password, no earlier password, session or key gets into my shop.

## Other rules
- A part has one thickness and one set of tools. One that needs a tool change is sent as two.
- Each part gives its die's safe depth, and a die is 88° unless it says otherwise.
- A target past the deepest stroke is refused, however little it misses by. On an 88° die, a
  springback of 2° is enough to refuse a right angle, with 90.06° as the nearest.
- A job uses the tolerance and the springback of the moment when it was sent, and its sheet never
  changes. To use what has been learned since, send it again.
- Jobs of up to 20 parts, of up to 200 and of more wait in three separate lines, so a job may pass a
  larger one from its own shop. In each line, it may wait for a job from each other busy shop.
- A job's bends all appear together, when it's done. A refused bend doesn't affect the others, but a
  part that's invalid (400) or has an unknown material (422) refuses the whole job.
- A sheet's angles are rounded to 0.01°, and the tolerance applies to the rounded angle. A refusal's
  nearest angle is rounded up at the deepest stroke, so that asking for it always gets a depth.
- A number with too many places is refused, and not rounded. Sizes take three, and depths and angles
  take two. src/units.stet has their ranges. A shoulder's radius can't be larger than the V opening.
- A measurement is taken to be of a bend made at its sheet's depth. A bend can't be measured
  (409) if it has no depth, if it's predicted to stay flat at 180°, or if the shop no longer has a
  material of its name. Those come before `too_slight`, which a slight bend gets even at the quota
  of springbacks, since it would add none.
- An old sheet teaches whichever material now has its name, even one that was deleted and added again.
- A measurement moves the springback by half of its miss, which is how far it is from the angle that
  today's springback predicts at that depth. The step and the bounds then apply.
- Tooling is known by its punch radius, V opening, V angle and shoulder radii, in either order. The
  safe depth isn't part of it.
- Each shop sets its own materials, with their bounds and step. None are built in.
- A springback may be negative, down to -10°, for a press that bends further than predicted.
- Narrowing a material's bounds pulls what was learned inside them at once, even by more than a
  step. A new initial springback only affects setups that haven't been measured.
- Deleting a material forgets what was learned for it. Deleting a job doesn't.
- A material's name has 1 to 64 bytes and no slash, and its case matters.
- With no `JOIN_CODE`, anyone who can reach the server can sign up a shop. With one, a sign-up that
  lacks it gets 403 before its name or password is looked at.
- A key gets 401 on a route that needs a session.
- Changing a password takes a session and the old password. The new one has to be one that signing
  up would take, so it can't be the shop's name. It may be one that the shop has had before, and
  still ends every session and key. The shop keeps its data, and its queued jobs.
- After several wrong passwords on `POST /password` and `POST /keys` together, a shop gets one try
  every 30 s, and otherwise 429, whichever of its sessions sent them.
- A shop may keep 100,000 parts, 1,000 materials and 10,000 learned springbacks. Past that it gets
  409, and nothing is deleted for it.
- There's no quota for all shops together. A sheet grows when it's solved, so once the memory is full,
  accepted jobs stay queued until there's room.

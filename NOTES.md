# Notes

## Open questions
- **Where does a die's safe depth come from?** SPEC.md doesn't list it among a part's inputs. Each
  part has to give it with its die, since a guess could break a tool.
- **What is the angle of the die's V?** It isn't listed either, but it places the shoulders and says
  when the sheet bottoms out. A die may give it, and is taken to be 88° if it doesn't.
- **Is a target reached if the deepest stroke falls short of it, but by less than the tolerance?**
  No. That stroke would be a clipped depth, so the bend is refused with the nearest reachable angle.
  On an 88° die, a springback of 2° is enough to refuse a right angle, with 90.06° as the nearest.
- **Should a sheet be measurable after its material is deleted and added again?** It is, and teaches
  the new material of that name. That suits starting afresh, but not reusing a name for another metal.
- **Who may sign up, and how much may all shops keep together?** Anyone may, and only each shop has a
  quota, so strangers can fill the memory. A sheet grows when it's solved, so accepted jobs then stay
  queued until there's room. The alternatives are invitations, or keeping sheets on disk.
- **Does a shop need to change or reset its password?** There's no route for either.
- **Who sets a material's bounds and step?** Each shop sets its own, and learns only from its own
  measurements. There are no built-in materials.
- **Which bending model?** The sheet wraps the punch's nose, and runs straight from there to each
  shoulder. The larger radius that a sheet takes in a wide V, and the flex of the machine, aren't
  modeled. Springback absorbs what it can of them. Nothing has been compared with a real press.

## Rules that must always hold
1. A depth on my setup sheet gives a predicted angle, after springback, within my tolerance of the
   target.
2. A depth is a whole number of hundredths of a millimetre, and never past my die's safe depth.
3. If my tooling can't reach a target, I'm told the nearest angle that it can reach, and get no depth.
4. A learned springback stays within the bounds that I set for the material, and one measurement
   moves it by no more than the step that I allow.
5. A job that was accepted gets its setup sheet, even if the server crashes.
6. Another shop's backlog doesn't hold up my one-piece job.
7. No other shop can see or change my jobs, my settings or what was learned from my measurements.
8. No measurement of a bend whose target is more open than 135° changes any depth that I'm given.

## Other rules
- A part has one thickness and one set of tools. One that needs a tool change is sent as two.
- A job uses the tolerance and the springback of the moment when it was sent, and its sheet never
  changes. To use what has been learned since, send it again.
- Jobs of up to 20 parts, of up to 200 and of more wait in three separate lines, so a job may pass a
  larger one from its own shop. In each line, it may wait for a job from each other busy shop.
- A job's bends all appear together, when it's done. A refused bend doesn't affect the others, but a
  part that's invalid (400) or has an unknown material (422) refuses the whole job.
- A sheet's angles are rounded to 0.01°, and the tolerance applies to the rounded angle. A refusal's
  nearest angle is rounded up at the deepest stroke, so that asking for it always gets a depth.
- A number with too many places is refused, and not rounded. Sizes take three, and depths and angles
  take two. src/units.stet has their ranges. A shoulder's radius can't be larger than the V opening.
- A measurement is taken to be of a bend made at its sheet's depth. A bend can't be measured
  (409) if it has no depth, if it's predicted to stay flat at 180°, or if the shop no longer has a
  material of its name. Those come before `too_slight`, which a slight bend gets even at the quota
  of springbacks, since it would add none.
- A measurement moves the springback by half of its miss, which is how far it is from the angle that
  today's springback predicts at that depth. The step and the bounds then apply.
- Tooling is known by its punch radius, V opening, V angle and shoulder radii, in either order. The
  safe depth isn't part of it.
- A springback may be negative, down to -10°, for a press that bends further than predicted.
- Narrowing a material's bounds pulls what was learned inside them at once, even by more than a
  step. A new initial springback only affects setups that haven't been measured.
- Deleting a material forgets what was learned for it. Deleting a job doesn't.
- A material's name has 1 to 64 bytes and no slash, and its case matters.
- Anyone who can reach the server can sign up a shop. A key gets 401 on a route that needs a session.
- A shop may keep 100,000 parts, 1,000 materials and 10,000 learned springbacks. Past that it gets
  409, and nothing is deleted for it.

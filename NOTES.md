# Notes

## Open questions
- **Where does a die's safe depth come from?** SPEC.md doesn't list it among a part's inputs. Each
  part has to give it with its die, since a guess could break a tool.
- **What is the angle of the die's V?** It isn't listed either, but it places the shoulders and says
  when the sheet bottoms out. A die may give it, and is taken to be 88° if it doesn't.
- **Is a target reached if the deepest stroke falls short of it, but by less than the tolerance?**
  No. That stroke would be a clipped depth, so the bend is refused with the nearest reachable angle.
- **Who sets a material's bounds and step?** Each shop sets its own, and learns only from its own
  measurements. There are no built-in materials.
- **Which bending model?** The sheet wraps the punch's nose, and runs straight from there to each
  shoulder. The larger radius that a sheet takes in a wide V, and the flex of the machine, aren't
  modeled. Springback absorbs what it can of them. Nothing has been compared with a real press.

## Rules that must always hold
1. A depth on my setup sheet gives a predicted angle, after springback, within my tolerance of the
   target.
2. A depth is a whole number of hundredths of a millimetre, and never past my die's safe depth.
3. If my tooling can't reach a target, I'm told the nearest angle that it can reach, and get no depth.
4. A learned springback stays within the bounds that I set for the material, and one measurement
   moves it by no more than the step that I allow.
5. A job that was accepted gets its setup sheet, even if the server crashes.
6. Another shop's backlog doesn't hold up my one-piece job.
7. No other shop can see or change my jobs, my settings or what was learned from my measurements.

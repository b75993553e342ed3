# Air Bend Depth Solver

An HTTP service for sheet-metal shops. Planning software sends it parts, and gets back a setup sheet
with the press brake's ram depth for each bend. Operators report the angles that they measure, and
the service learns the springback of each material, thickness, tooling and inside radius.

## Running it

    stet build
    tmp/main

It listens on `HOST` and `PORT` (127.0.0.1:8080), and keeps its data in the folder `DATA` (data/).
If it's called by a domain name, list that in `HOSTS`. All sheets are also kept in memory, so allow
about 250 MB for each shop that fills its quota with the largest jobs.

`STET_MEMORY` limits the memory, as in `STET_MEMORY=4G`. Without it, the limit is the container's or
the machine's. Once three quarters of that is in use, new jobs are refused, and accepted ones stay
queued. Restart with more, or delete jobs, and solving resumes within a minute.

Older data is upgraded as the server starts. If it's from before shops had a ram offset, its shops,
sheets and queued jobs get an offset of 0. If it's from before sheets had an inside radius, its
materials get 0%, and its sheets and springbacks their punch's radius. **Copy `DATA` first, with the
server stopped,** since an older build can't open it afterwards.

**Set `JOIN_CODE` on any server that strangers can reach.** Without it anyone can sign up, and fill
the memory. With it, `POST /join` needs the same text in `join_code`, beside the name and password,
or gets 403 `bad_join_code`. Shops that have already joined don't need it. It has to have at least 16
bytes, or the server won't start. Guesses aren't slowed down, so make it random, as by
`openssl rand -hex 16`.

Sign up a shop, describe a material, and make a key for the planning software:

    field() { python3 -c "import json, sys; print(json.load(sys.stdin)['$1'])"; }
    api() { token=$1 method=$2 route=$3; shift 3
      curl -s -X $method 127.0.0.1:8080$route -H "Authorization: Bearer $token" "$@"; }

    OWNER=$(curl -s 127.0.0.1:8080/join --json '{"name": "acme", "password": "a long password"}' | field token)
    api $OWNER PUT /materials/S235 --json '{"min_springback_deg": 0.5, "initial_springback_deg": 1.5,
      "max_springback_deg": 3, "max_step_deg": 0.5, "radius_percent": 16}'
    KEY=$(api $OWNER POST /keys --json '{"label": "planner", "password": "a long password"}' | field key)

Send a job, read its sheet once its `status` has gone from `queued` to `done`, and report an angle:

    JOB=$(api $KEY POST /jobs --json '{"parts": [{"name": "bracket", "material": "S235",
      "thickness_mm": 2, "punch_radius_mm": 1, "targets_deg": [90, 60],
      "die": {"v_opening_mm": 16, "shoulder_radii_mm": [1.5, 1.5], "angle_deg": 88, "safe_depth_mm": 8}}]}' | field id)
    api $KEY GET /jobs/$JOB
    api $KEY POST /jobs/$JOB/measurements --json '{"part": 0, "bend": 0, "angle_deg": 90.4}'

The sheet repeats each part with the inside radius (2.56 mm here), springback, tolerance and ram offset
that were used, and these `bends`:

    {"target_deg":90.00,"depth_mm":6.24,"predicted_deg":90.02}
    {"target_deg":60.00,"refused":"bottoms_out","nearest_deg":89.64}

| `refused` | Why |
|-|-|
| `past_safe_depth` | The bend needs more than the die's safe depth, in real travel or with the offset |
| `bottoms_out` | The sheet would meet the face of the V first |
| `pinches` | At its inside radius, the sheet is too wide to go that far between the shoulders |
| `between_steps` | No whole hundredth of a millimetre is within the shop's tolerance |

Only a bend whose target is 135° or sharper teaches. A more open one has too little springback to
measure, so reporting it gets 409 `too_slight` and changes nothing, whatever the angle was. It still
gets its depth from what sharper bends have taught.

A measurement's reply, and each entry in the list of springbacks, has `at_bound`. It's true exactly when
that springback equals the material's present lowest or highest. If bends keep missing while it's true,
learning can go no further. Check the offset and the percentage, and if they're right, widen the bounds.

## The ram's offset

If a press doesn't stop at the depth that it's set to, give the difference once, as `ram_offset_mm`.
**It's positive for a ram that stops short, and negative for one that goes too far.** It runs from -2
to 2 in hundredths, and is 0 at first. For a ram that stops 0.10 mm short:

    api $OWNER PUT /shop --json '{"tolerance_deg": 0.5, "ram_offset_mm": 0.1}'

`tolerance_deg` is always needed. If the offset is left out, the shop keeps the one that it has.

A sheet's `depth_mm` is the number to type in: the travel that the bend needs, plus the offset of when
the job was sent. So the right angle above would get 6.34, and still 90.02°. With a negative offset, a
nearly flat bend's depth may be below zero. Measurements and trial bends go by the real travel, which
is their sheet's depth less their sheet's offset. Changing the offset changes no sheet and forgets no
springback.

**Don't report bends that were made while the offset was wrong,** even from an old sheet after you've
put it right. They teach the ram's error as springback, and the right offset then corrects it twice. If
some were reported, set the offset, and forget the springback of each material that they were made in:

    api $OWNER DELETE /materials/S235/springback

That forgets every thickness, tooling and radius of the material, and frees their share of the quota.
New jobs start from its initial springback again. The material stays, and so do sheets and queued jobs,
so send again any job that used the wrong springback. It answers 204 even if nothing was learned.

**The safe depth limits both numbers,** the depth on the sheet and the real travel. With an offset of
0.10 and a safe depth of 6.30, that right angle gets `past_safe_depth`, though it travels only 6.24.

## The inside radius

In a wide V, a sheet doesn't wrap a sharp punch. It takes its own radius, which in mild steel is about
16% of the opening. That's a material's `radius_percent`, from 0 to 50 in tenths. If it's left out, the
material keeps the one that it has, and a new material gets 0.

A part's inside radius is that share of its V opening, or its punch's radius if that's larger. A part
may instead give `inside_radius_mm`, which can't be under its punch's. It gets the depths and refusals
that a punch of that radius would. Each radius learns its own springback, so changing the percentage
forgets nothing, and changing it back restores the depths.

**The model has two limits.** One radius serves all of a part's angles, and the machine's flex is left
to springback.

To find a material's percentage, make one trial bend with a sharp punch. A target of about 120° leaves
room, since a right angle may bottom out while the percentage is too low.

    TRIAL=$(api $KEY POST /jobs --json '{"parts": [{"material": "S235",
      "thickness_mm": 2, "punch_radius_mm": 1, "targets_deg": [120],
      "die": {"v_opening_mm": 16, "shoulder_radii_mm": [1.5, 1.5], "safe_depth_mm": 8}}]}' | field id)
    api $KEY GET /jobs/$TRIAL

Bend a piece to the sheet's depth, which is 4.12 mm here, and ask what explains the angle that it took:

    api $KEY POST /jobs/$TRIAL/radius --json '{"part": 0, "bend": 0, "angle_deg": 120.6}'

That gets `{"radius_percent":14.2,"inside_radius_mm":2.272,"predicted_deg":120.59}`. Asking changes
nothing, so put the material again with that percentage, which then serves all of the shop's dies.

The answer is the percentage whose predicted angle is nearest, or the smallest of those that tie. It
leaves out any at which the sheet would have bottomed out or pinched, and ignores a radius that the
part gave. It assumes the material's initial springback, so an error in that shifts the percentage. A
trial is refused wherever a measurement would be, apart from the quota, and then in these cases, in order:

| 409 | Why |
|-|-|
| `too_sharp` | The sheet may have bottomed out. Try a more open bend |
| `no_fit` | Even the nearest percentage misses by more than the sheet's tolerance |
| `punch_decides` | The nearest has just the punch's radius. Try a sharper punch or a wider V |

A sheet that lay on both faces of the V opens to 180 − (180 − die's angle) × 90 / (90 + springback),
whatever its percentage. That's worked out with the material's present highest springback, and rounded
to 0.01° with halves going up. A trial is `too_sharp` if its measured angle is no more than that plus
its sheet's tolerance, which is 90.97 + 0.5 here. It can still be reported as a measurement. **This
can't spot a sheet that pinched, or that touched only one face.**

## If a session is stolen

1. Send `POST /logout_all` from a session of your own, logging in first if you need to. It ends all of
   the shop's sessions and keys, and wrong passwords never get it refused. The password, the data and
   queued jobs stay.
2. Log in again, and change the password. If the thief was guessing it, that may get 429 for up to 30 s.
3. Check the tolerance, the offset, the materials and their springbacks, which the thief could have
   changed. Send again any job whose sheet used a wrong one.
4. Make a new key for the planning software.

## Routes

| Route | Takes a key | What it does |
|-|-|-|
| `POST /join`, `/login`, `/logout` | | A shop's account and its sessions |
| `POST /logout_all` | | Ends all of its sessions and keys, including the caller's. It takes no password |
| `POST /password` | | Changes its password, given `password` and `new_password` |
| `POST /keys`, `GET /keys`, `DELETE /keys/:id` | | Its API keys |
| `GET /shop`, `PUT /shop` | To read | Its tolerance and ram offset, which start as `{"tolerance_deg": 0.5, "ram_offset_mm": 0}` |
| `GET /materials`, `PUT` and `DELETE /materials/:name` | To read | Its materials |
| `GET /materials/:name/springback` | Yes | What has been learned for each thickness, tooling and inside radius |
| `DELETE /materials/:name/springback` | | Forgets all of that |
| `POST /jobs`, `GET /jobs`, `GET` and `DELETE /jobs/:id` | Yes | Jobs, of up to 1,000 parts with 50 bends each |
| `POST /jobs/:id/measurements` | Yes | One measured angle. `part` and `bend` count from 0 |
| `POST /jobs/:id/radius` | Yes | The percentage that explains one measured angle. It changes nothing |
| `GET /healthz` | | Whether the server is ready |

Lists of jobs, materials and springbacks take `limit`, and `from` with the `next` of the page before.
Send an `Idempotency-Key` header with a job or a measurement, so that a retry doesn't count twice.

Changing the password ends all of the shop's sessions and keys, and answers with a new session's
`token`. **Planning software then needs a new key.** A forgotten password can't be reset.

- An **angle** is between the flanges, so a flat sheet has 180°.
- A **travel** is from where the punch first touches the sheet. A **depth** is that plus the offset.
- A **V opening** is between the corners that the die would have if its shoulders were sharp.
- A **springback** is how far a right angle has to be overbent. Other bends spring back in proportion.

## What's proved, and what isn't

The proofs take as given the geometry, the rounding of an angle, and how far a trial's prediction is
from its measurement. Those are only tested, as is the code that joins the proved steps to a request
and its reply. **Nothing has been compared with a real press.**

**Proved of depths and refusals,** for every input that gets an answer:
- Neither a depth nor its travel is ever past the safe depth. The depth is the travel plus the offset,
  except that a travel of 0 may get less if the offset is over the whole safe depth.
- A travel is never past where the sheet bottoms out or pinches. It's within a hundredth of a
  millimetre of where the predicted angle passes the target, so it's never a clipped one.
- A bend's predicted angle is the one for its travel, and is within the tolerance. The solver checks
  that on every call.
- A bend gets `past_safe_depth`, `bottoms_out` or `pinches` exactly when the deepest travel that's
  allowed leaves it more open than its target. Its nearest angle is then the one for that travel.
- It gets `between_steps` only if the hundredths on both sides of its target are out of tolerance. Its
  nearest angle is then the closer one's, or the sharpest that can be asked for if that's more open.
- So a target that the tooling can reach gets a depth, if any depth is in tolerance. This assumes that
  going deeper never opens the angle, and that rounding never takes an angle across its target, which
  are only tested.
- If a positive offset leaves a bend with no depth within the safe depth, it's solved again with the
  offset taken off the safe depth. The three points above then hold for that smaller safe depth.

**Proved of measurements and trials,** likewise:
- Learning keeps a springback within the material's bounds, and moves it by no more than the step. An
  angle that's more open than predicted never lowers it, and a sharper one never raises it. That this
  prediction is the right one, for the sheet's travel and today's springback, is only tested.
- Nothing is learned from a bend that's predicted to stay flat.
- Measuring a bend whose target is more open than 135° changes no setting, material, sheet or springback.
- Any other measurement changes only springbacks, and only at its own sheet's inside radius. A new part
  gets the same depths whatever has been learned at other radii.
- Forgetting a material's springback leaves it none, and changes no other springback, nor any setting,
  material or sheet.
- Changing a shop's settings changes no sheet, material or springback, nor the travel that's looked up
  for a measurement or a trial. That their answers stay the same too is only tested.
- A trial is `too_sharp` exactly when the rule above says so. One that gets a percentage was measured
  more than the tolerance more open than a sheet that lay on both faces, at any springback up to the
  highest.
- A trial's percentage is the one whose predicted angle is nearest, of all at which the sheet wouldn't
  have bottomed out or pinched, and the smallest in a tie. It's within the tolerance, and gives a radius
  larger than the punch's. `no_fit` and `punch_decides` are given only for the reasons in their table.

**Proved of the saved data,** for every route and background job, including any that's added later:
- A saved depth or refusal is the solver's answer for that part and target.
- A saved depth and its travel are within its part's safe depth, and its predicted angle within the
  tolerance.
- A job has every outcome if it's done, and none before. No part is kept without its job.
- A sheet changes only by getting its outcomes, once, or by being deleted whole. That the workers'
  answers belong to the parts that they replace is checked on every save.
- A learned springback is within its material's bounds. One change moves it by at most the step, or
  to the nearer of new bounds that exclude it. A job keeps the springback that it was sent with, even
  if the bounds are narrowed afterwards.
- A shop changes only its own settings, materials, jobs and springbacks. Accounts and keys are left
  to Stet's libraries.

All but the first are also checked on every save. These proofs trust Stet's store, and are about
what a change saves, so they don't say that a request is accepted or that a job gets done. Nor do they
say that a job or a learned springback is deleted only when the shop asks.

**Proved on the way in and out:**
- The part that's built from a request has the tooling, safe depth and targets that were sent. It
  has the tolerance and offset that were found for it, and the learned springback or else the initial
  one.
- Its inside radius is the one that it gave, or else the larger of its punch's and its material's share
  of the V opening. It's never under the punch's, and with 0% and none given, it's the punch's.
- The sheet that's built from a part shows its punch radius, inside radius, safe depth, tolerance,
  offset and springback, and each bend's own target and outcome. A refused bend has no depth.
- A stored row can be opened only for the shop that's signed in, or that a change or a job is for.
  That doesn't cover what rows are filed under: job ids, materials' names and measured tooling.
- Only `POST /join` signs a shop up with a password, and only once the join code's check has passed.
  If there's a code, that check passes just for a text that has the same SHA-256 hash.

**Only checked on every save:** a shop's quotas.

**Only tested:**
- The geometry that the proofs take as given: the predicted angle, and where the sheet bottoms out
  or pinches, at its inside radius, against slow models.
- That the depth, or a refusal's nearest angle, is the best of all, against trying every depth, and
  that asking for the nearest angle gets a depth.
- That an offset changes a bend's travel only by way of the safe depth, and that a sheet teaches the
  same whatever its own offset is. That an offset that's left out is kept.
- Finding the right tolerance, offset and springback for a part, and the handlers that join the proved
  steps to a request and its JSON reply, including the word for each refusal.
- That a measurement of a sharper bend is accepted and applied to its own setup, and that learning
  settles on the true springback.
- That `at_bound` is true just at the material's present bounds.
- That after forgetting, new sheets are those of a shop that never measured the material.
- That a trial is refused as a measurement would be, and is judged by its sheet's travel and tolerance
  and the material's initial and highest springbacks. That a percentage that's left out is kept.
- That data from before the inside radius or the offset opens with nothing lost, and that 0% and an
  offset of 0 give the depths that they gave then.
- That accepted jobs outlast crashes, disk faults and long waits for the workers, and that many
  large jobs get solved in little memory, as long as their sheets fit.
- That solving resumes within a minute of there being room. slow/full_memory.stet checks that on the
  built server. It takes over ten minutes, so it's run by hand.
- That a small job passes the backlogs of up to 300 shops, in simulation and on the built server.
- Reading `JOIN_CODE` and the code that was sent, handing both to the check, and that the code is in
  no reply, log or file.
- That a new password ends the old one and every earlier session and key, through races, crashes and
  restarts, and that the shop keeps its data and queued jobs.
- That logging out everywhere ends every earlier session and key in the same way, even while one of
  them is guessing the password.
- That no reply shows one shop another's data, or depends on its tolerance, materials, jobs or
  measurements. How long a reply takes isn't covered.

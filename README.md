# Air Bend Depth Solver

This is an HTTP service for sheet-metal shops. Planning software sends it parts, and gets back a setup
sheet with the press brake's ram depth for each bend. Operators report the angles that they measure, and
the service learns the springback of each material, thickness, tooling and inside radius.

- An **angle** is between the flanges, so a flat sheet has 180°.
- A **travel** is how far the punch goes after it first touches the sheet.
- A **depth** is the number to type into the press. It's the travel plus the ram's offset, which starts at 0.
- A **V opening** is between the corners that the die would have if its shoulders were sharp.
- A **springback** is how far a right angle has to be overbent. Other bends spring back in proportion.

## Your first sheet

Run `stet build`, and start `tmp/main`. Then run this page's examples in another shell, from top to bottom.
They need curl and python3, and these helpers:

    field() { python3 -c "import json, sys; print(json.load(sys.stdin)['$1'])"; }
    api() { token=$1 method=$2 route=$3; shift 3
      curl -s -X $method 127.0.0.1:8080$route -H "Authorization: Bearer $token" "$@"; echo; }
    sheet() { while [ "$(api $KEY GET /jobs/$1 | field status)" = queued ]; do sleep 1; done
      api $KEY GET /jobs/$1; }

Sign up a shop, describe a material, and make a key for the planning software:

    OWNER=$(curl -s 127.0.0.1:8080/join --json '{"name": "acme", "password": "a long password"}' | field token)
    api $OWNER PUT /materials/S235 --json '{"min_springback_deg": 0.5, "initial_springback_deg": 1.5,
      "max_springback_deg": 3, "max_step_deg": 0.5, "radius_percent": 16}'
    KEY=$(api $OWNER POST /keys --json '{"label": "planner", "password": "a long password"}' | field key)

Send a bracket with two bends, and read its sheet once its `status` has gone from `queued` to `done`:

    send_bracket() { api $KEY POST /jobs --json '{"parts": [{"name": "bracket", "material": "S235",
      "thickness_mm": 2, "punch_radius_mm": 1, "targets_deg": ['$1'], "die": {"v_opening_mm": 16,
      "shoulder_radii_mm": [1.5, 1.5], "angle_deg": 88, "safe_depth_mm": 8}}]}' | field id; }
    JOB=$(send_bracket 90,60)
    sheet $JOB

The sheet repeats each part with the inside radius, springback, tolerance and offset that were used. Here
the right angle gets a `depth_mm` of 6.24, with a `predicted_deg` of 90.02. This die can't make 60°, so
that bend is `refused` as `bottoms_out`, with a `nearest_deg` of 89.64.

| `refused` | Why |
|-|-|
| `past_safe_depth` | The bend's travel or its depth would pass the die's safe depth. |
| `bottoms_out` | The sheet would meet the face of the V first. |
| `pinches` | The sheet is too wide to go that far between the shoulders. |
| `between_steps` | No whole hundredth of a millimetre is within the shop's tolerance. |

Send an `Idempotency-Key` header with a job or a measurement, so that a retry doesn't count twice. It's kept
for a day. In that time the same request gets its first reply, even if the job has been deleted, and a
different one gets 409 `key_reused`. **A job that's to be solved afresh needs a new `Idempotency-Key`.**

## Reporting what you measured

Bend the part, and report the angle that it took. `part` and `bend` count from 0.

    api $KEY POST /jobs/$JOB/measurements --json '{"part": 0, "bend": 0, "angle_deg": 90.4}'

The springback goes from 1.50 to 1.69, and new jobs use that. Only a bend whose target is 135° or sharper
teaches. Reporting a more open one gets 409 `too_slight`, though it still uses what sharper bends taught.

The reply's `at_bound` is true when the springback equals the material's lowest or highest, and the list of
springbacks has it too. If bends keep missing while it's true, check the offset and the percentage, and if
they're right, widen the bounds.

## Finding a material's inside radius

In a wide V, a sheet doesn't wrap a sharp punch. It takes its own radius, which in mild steel is about 16% of
the opening. That's the material's `radius_percent`, from 0 to 50. If you leave it out, the material keeps
the one that it has, and a new material gets 0. A part's inside radius is that share of its V opening, or its
punch's radius if that's larger. A part may instead give an `inside_radius_mm` of at least its punch's.

To find the percentage, make a trial bend of about 120° with a sharp punch. Bend a piece to the sheet's
depth, which is 4.12 here, and ask what explains the angle that it took:

    TRIAL=$(send_bracket 120)
    sheet $TRIAL
    api $KEY POST /jobs/$TRIAL/radius --json '{"part": 0, "bend": 0, "angle_deg": 120.6}'

The answer is a `radius_percent` of 14.2. Asking changes nothing, so to use it, put the material again with
that percentage. It assumes the material's initial springback, so an error in that shifts the answer. A trial
is refused wherever a measurement would be, apart from the quota, and then in these cases, in order:

| 409 | Why |
|-|-|
| `too_sharp` | The sheet may have bottomed out, so try a more open bend. **This can't spot a sheet that pinched, or that touched only one face.** |
| `no_fit` | Even the nearest percentage misses by more than the sheet's tolerance. |
| `punch_decides` | The sheet wrapped the punch, so try a sharper punch or a wider V. |

## Recovering from wrong measurements

To start a material again from its initial springback, forget all that it has learned. Sheets and queued
jobs stay as they are, so send again any job that used a wrong springback.

    api $OWNER DELETE /materials/S235/springback

One wild measurement needs less than that. If someone now reports 99 for the right angle, the springback
moves a whole step to 2.00, and a new right angle gets `bottoms_out` at 90.13. A refused bend can't be
measured, so **report a true angle on the earlier sheet.** Reporting 90.02 brings the springback to 1.76,
and a new right angle gets 6.26. Each further true report brings it closer.

    api $KEY POST /jobs/$JOB/measurements --json '{"part": 0, "bend": 0, "angle_deg": 99}'
    sheet $(send_bracket 90)
    api $KEY POST /jobs/$JOB/measurements --json '{"part": 0, "bend": 0, "angle_deg": 90.02}'
    sheet $(send_bracket 90)

## Setting the ram's offset

If a press doesn't stop at the depth that it's set to, give the difference as `ram_offset_mm`, from -2 to 2.
**It's positive for a ram that stops short, and negative for one that goes too far.** If the ram stops
0.10 mm short, that last right angle gets 6.36 instead:

    api $OWNER PUT /shop --json '{"tolerance_deg": 0.5, "ram_offset_mm": 0.1}'
    sheet $(send_bracket 90)

`tolerance_deg` is always needed, and starts at 0.5. If you leave out the offset, the shop keeps the one that
it has. The safe depth limits both the depth and the travel, so a safe depth of 6.30 would refuse this bend,
though it travels only 6.26.

**Don't report bends that were made while the offset was wrong.** They teach the ram's error as springback,
and the right offset then corrects it twice. If some were reported, set the offset, and forget the springback
of each material that they were made in.

## Routes

| Route | Takes a key | What it does |
|-|-|-|
| `POST /join`, `/login`, `/logout` | | Signs a shop up, and begins or ends a session. |
| `POST /logout_all` | | Ends all of the shop's sessions and keys. It takes no password. |
| `POST /password` | | Takes `password` and `new_password`, ends all sessions and keys, and returns a new `token`. A forgotten password can't be reset. |
| `POST /keys`, `GET /keys`, `DELETE /keys/:id` | | Makes, lists and revokes API keys. |
| `GET` and `PUT /shop` | To read | Shows and sets the tolerance and the offset. |
| `GET /materials`, `PUT` and `DELETE /materials/:name` | To read | Lists, sets and deletes materials. |
| `GET` and `DELETE /materials/:name/springback` | To read | Lists or forgets what a material has learned. |
| `POST /jobs`, `GET /jobs`, `GET` and `DELETE /jobs/:id` | Yes | Takes, lists, shows and deletes jobs, of up to 1,000 parts with 50 bends each. |
| `POST /jobs/:id/measurements` | Yes | Learns from a measured angle. |
| `POST /jobs/:id/radius` | Yes | Finds the percentage that explains a trial. |
| `GET /healthz` | | Says whether the server is ready. |

Lists of jobs, materials and springbacks take `limit`, and `from` with the `next` of the page before.
NOTES.md has the finer rules.

## Running it for real

The server listens on `HOST` and `PORT` (127.0.0.1:8080), and keeps its data in the folder `DATA` (data/).
If it's called by a domain name, list that in `HOSTS`.

**Set `JOIN_CODE` on any server that strangers can reach,** or anyone can sign up and fill the memory.
`POST /join` then needs the same text in `join_code`. The code needs at least 16 bytes. Guesses aren't
slowed down, so make it random, as by `openssl rand -hex 16`.

Sheets are kept in memory, so allow about 250 MB for each shop that fills its quota. The limit is the
container's or the machine's, unless you set one, as in `STET_MEMORY=4G`. Once three quarters of it is in
use, new jobs are refused, and accepted ones stay queued. Restart with more, or delete jobs, and solving
resumes within a minute.

Older data is upgraded as the server starts. **Copy `DATA` first, with the server stopped,** since an older
build may not open it afterwards.

If a session is stolen, send `POST /logout_all`, log in again and change the password, which may get 429 for
up to 30 s. Check the tolerance, offset, materials and springbacks, and send again any job that used a wrong
one. Then make a new key for the planning software.

## What's proved, and what's only tested

**Nothing has been compared with a real press.** One inside radius serves all of a part's angles, and the
machine's flex is left to springback.

The proofs are about the answers that are given and the data that's saved, and don't say that a request gets
an answer. They take the geometry, the rounding of angles and Stet's store as given. **These are proved:**
- Neither a depth nor its travel is past the safe depth. The travel stops before the sheet bottoms out or
  pinches, and is within a hundredth of where the predicted angle passes the target, so it's never clipped.
- A depth's predicted angle is within the tolerance. The solver checks that on every call.
- A bend is refused only if the deepest travel that's allowed leaves it too open, or the hundredths on both
  sides of its target miss the tolerance. A positive offset may shorten the travel that's allowed.
- A saved depth or refusal is the solver's answer for its part and target. A saved sheet changes only by
  getting all of its answers at once, or by being deleted. That the answers belong to its parts is checked
  on every save.
- A learned springback stays within its material's bounds. One change moves it by at most the step, unless
  new bounds pull it in.
- A measurement changes only springbacks at its own sheet's inside radius, and none if its target is more
  open than 135°. Forgetting removes just that material's springbacks. Changing the tolerance or the offset
  changes no sheet or springback.
- A trial's percentage is the one that predicts the nearest angle without bottoming out or pinching. A sheet
  that lay on both faces gets none, if its springback is within bounds and it was measured within tolerance.
- A shop can change only its own settings, materials, jobs and springbacks, and open only its own rows. That
  doesn't cover the ids, names and tooling that rows are filed under.
- A shop is signed up only after the join code's check has passed.

The quotas are checked on every save. **These are only tested:**
- The geometry agrees with slow models, and each depth or nearest angle is the best of all.
- The routes give the proved steps the right values, and reply with their answers. That includes finding a
  part's springback, judging a measurement or a trial by its own sheet, and `at_bound`.
- Learning settles on the true springback, and after forgetting, new sheets are as if nothing was measured.
- Accepted jobs outlast crashes and disk faults, and a small job passes the backlogs of up to 300 shops.
- Solving resumes once memory is freed. slow/full_memory.stet checks that on the built server, and is run by
  hand, since it takes over ten minutes.
- Older data opens with nothing lost, and gives the depths that it gave before.
- A new password, or logging out everywhere, ends every earlier session and key.
- The join code is read and passed to its check, and is in no reply, log or file.
- No reply shows or depends on another shop's data. How long a reply takes isn't covered.

To check it all, run `stet prove --thorough` and `stet test --thorough --scripts`.
`stet prove --list-claims` lists each claim.

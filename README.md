# Gravel Pit Phase Release

An HTTP service that compares ground surveys with a gravel pit's restoration plan, before the county
approves the next phase of digging or releases part of the deposit.

The **county** registers and amends the plan, appoints the pit's people, records and cancels
payments, and decides. The **operator** submits surveys, the **surveyor** verifies their figures, and
the **ecologist** checks the planting, season by season.

## Running it

    stet build
    COUNTY_NAME=county COUNTY_PASSWORD='a long password' tmp/main

That makes the county's chief officer, if the name is new. If it belongs to anyone but a sitting
chief, the log warns that no chief was made. The server listens on `HOST` and `PORT`
(127.0.0.1:8080), and keeps its data in the folder `DATA` (data). In another shell:

```sh
call() { curl -s -X "$2" "127.0.0.1:8080$3" -H "Authorization: Bearer $1" ${4:+--json "$4"}; echo; }
field() { sed -E "s/.*\"$1\":\"([^\"]*)\".*/\1/"; }
enter() { curl -s "127.0.0.1:8080/$1" -d "name=$2&password=a+long+password" | field token; }

county=$(enter login county) operator=$(enter join olga) surveyor=$(enter join sam)
pit=/pits/$(call $county POST /pits '{"name": "North", "plan": {
  "terms": {"cell_size_m": 10, "max_open_area_m2": 200, "max_slope_percent": 50,
    "tolerance_m": 0.1, "topsoil_m": 0.3, "planting_seasons": 2, "survey_valid_days": 90,
    "rates": {"fill_per_m3": 4, "cut_per_m3": 2, "topsoil_per_m3": 20,
      "regrading_per_m2": 1, "planting_per_m2": 3}},
  "original_m": [[100, 100], [100, 100]], "floor_m": [[90, 90], [90, 90]],
  "target_m": [[98, 98], [98, 100]], "phases": [[1, 1], [2, 0]]}}' | field id)
call $county PUT $pit/people/olga '{"role": "operator"}'
call $county PUT $pit/people/sam '{"role": "surveyor"}'

now=$(date -u +%FT%TZ)
call $operator POST $pit/surveys '{"measured_at": "'$now'", "heights_m": [[100, 100], [100, null]]}'
call $surveyor POST $pit/surveys/1/review '{"verdict": "verified"}'
call $county POST $pit/payments '{"amount": 10000, "reference": "bond 1"}'

# "may_dig":[[0,0],[0,1]],"released":920.00,"retained":9080.00
call $county POST $pit/decisions '{"approve_phase": 1, "release": 920}'

# "error":"too_much_open_ground"
call $county POST $pit/decisions '{"approve_phase": 2}'

# "remaining_cost":9880.00,"replant_cells":[],"refusal":"deposit_short"
deeper='{"reason": "More gravel in the west", "floor_m": [[88, null], [null, null]]}'
call $operator POST $pit/amendments/preview "$deeper"

# "number":1 … "remaining_cost":9880.00
call $county POST $pit/payments '{"amount": 800, "reference": "bond 2"}'
call $county POST $pit/amendments "$deeper"
```

Pits from an earlier release are upgraded as they're opened, and going back then needs a backup.

### Putting a wrong payment right

If a payment was mistyped, or it bounces, the county cancels it by its number. Its reference is then
free, so the right amount can be recorded under it, as a new payment:

```sh
# "number":3
call $county POST $pit/payments '{"amount": 45400, "reference": "bond 3"}'

# "payment":3,"amount":45400.00,"reason":"An extra zero"
call $county POST $pit/payments/3/cancel '{"reason": "An extra zero"}'

# "number":4
call $county POST $pit/payments '{"amount": 4540, "reference": "bond 3"}'
```

The whole amount comes off the deposit's `paid` at once, whatever the surveys say. That may leave a
shortfall, but earlier decisions stand, and ground that's approved may still be dug. The payment stays
in `GET /payments`, where its `cancelled` has the cancellation's `reason` and `signed` in place of
null. Cancelling it again gets 409 `already_cancelled`.

That's so however much has been released. `retained` is `paid` less `released`, so it may then be
negative. `shortfall` is the remaining cost less `retained`, so it includes what the county is owed
back, even with no ground open. Nothing is approved or released until it's paid.

### Replacing a chief officer

If a chief leaves, or their password is stolen:

1. Restart the server with a new `COUNTY_NAME` and `COUNTY_PASSWORD`. The name has to be one that no
   account has ever had, or no chief is made. Anyone can take a name by joining, and the log then
   warns that "no working admin has the admin's name".
2. Log in as the new chief, and send `DELETE /officers/OLD_NAME`. The old chief loses all county
   rights at once, and a restart with their name doesn't bring those back. What they signed stays.
   A chief may appoint them afresh as an officer.
3. Send `GET /officers`, which lists everyone who has the county's rights now, and dismiss any whom a
   thief may have appointed, by `DELETE /officers/NAME`. Copy each name from the list and
   percent-encode it, since two names can look alike.
4. Check `GET /pits/:id/people` at each pit too, and dismiss any of those whom a thief may have
   appointed. Everyone keeps their rights until they're dismissed.

A chief can dismiss only those who were made earlier, and gets 403 for themselves or a later one.
Chiefs who were made before that was possible rank equally, so it takes a new one to dismiss them.

## Routes

| Route | Who | What |
|-|-|-|
| `POST /join`, `POST /login` | anyone | `name`, `password`. Answers with a bearer `token` |
| `POST /logout`, `PUT /password` | signed in | The second takes `old_password`, `new_password` |
| `GET /officers` | chief officer | `officers`: each officer's and chief's `name` and `is_chief`, oldest account first |
| `PUT`, `DELETE /officers/:name` | chief officer | Appoints or dismisses a county officer, or dismisses an earlier chief |
| `POST /pits` | county | `name`, `plan` |
| `GET /pits` | signed in | The pits that you may see |

The rest are under `/pits/:id`. The county and all of that pit's people may use each `GET`.

| Route | Who | What |
|-|-|-|
| `GET` (the pit itself) | | Open area, remaining work, deposit, and what the next phase needs |
| `GET /plan`, `/map`, `/people` | | The plan in force; each cell's stage and seasons; who has which role |
| `GET /plans/:n` | | The plan as amendment n left it. 0 is the registered plan |
| `PUT`, `DELETE /people/:name` | county | `role`: `operator`, `surveyor` or `ecologist` |
| `POST /payments` | county | `amount`, `reference` |
| `POST /payments/:n/cancel` | county | `reason`, of 1 to 2,000 characters |
| `POST /surveys` | operator | `measured_at`, `heights_m`, optionally `topsoil_m`. Answers with the figures |
| `POST /surveys/:n/review` | surveyor | `verdict`: `verified` or `rejected`, optionally `note` |
| `POST /phases/:n/finish` | operator | Gives up the right to dig that phase, for good |
| `POST /inspections` | ecologist | `planting`: a grid of `"passed"` and `"failed"`, optionally `note` |
| `POST /decisions` | county | `approve_phase`, `release` or both, optionally `note` |
| `POST /amendments` | county | `reason`, and any of `rates`, `max_open_area_m2`, `floor_m`, `target_m`, `phases` |
| `POST /amendments/preview` | county, or the pit's people | The same body. It changes nothing |
| `GET /surveys`, `/inspections`, `/payments`, `/decisions`, `/amendments` | | Oldest first. Pass `next` as `?from=` |
| `GET /surveys/:n`, `/surveys/:n/readings`, `/inspections/:n`, `/decisions/:n`, `/amendments/:n` | | One record |

`POST /join` gives 400 `bad_name` for a name of over 64 bytes, or with an `@`, since nobody can tell
here whose address that is. **If you joined earlier under an email address, join again under another
name.** The old account can still log in, but can't be appointed. A chief's name from `COUNTY_NAME`
may have an `@`.

A grid is a list of rows, of up to 100,000 cells in all, and a cell is named `[row, column]`, from 0.
In a survey or an inspection, `null` leaves a cell out. Heights are in metres, to the millimetre, and
money has two decimal places. A step that the pit refuses gets a 409, with one of the codes in
src/refusal.stet. To retry a write safely, such as a release, send an `Idempotency-Key` header. A
key lasts for a day, and a repeat gets 409 `already_done` if the first reply was too large to keep.

## How a pit is judged

The plan gives each cell its original height, its floor, its target (the finished surface, with
topsoil on) and its phase. Phase 0 is never dug. A cell is in one of these stages:

| Stage | Meaning | The deposit covers |
|-|-|-|
| `untouched` | Not approved, and within the tolerance of its original height (see below) | nothing |
| `digging` | Approved, and the phase isn't finished | the worst case |
| `unsurveyed` | Not in the latest verified survey, or that's from before the phase finished | the worst case |
| `earthworks` | Off its target, below the floor, short of topsoil or steep | what was measured, and planting |
| `aftercare` | Shaped and topsoiled, but planting hasn't passed in enough successive seasons | planting |
| `restored` | All of that is done | nothing |

Every stage but the first and the last is **open ground**. The worst case is filling from the floor
(or from lower, if it was last seen there, less the plan's topsoil that it had), cutting what was
last seen above the target's subsoil, and all of the topsoil, regrading and planting.

A cell in phase 0 is **untouched** only if it has never been seen outside that tolerance. One whose
phase is still to be approved is untouched whenever it was last seen within it, however high it has
been, unless it was ever seen further below its original height than the tolerance plus the plan's
topsoil. No cell that was ever seen below its floor is untouched.

A cell is **steep** if it's at the foot of a slope that's over the limit, where the plan doesn't leave
one. If a survey leaves that foot untouched and the top not, the top is steep too, until the next
verified survey or an amendment judges it again. A steep cell that's open holds the regrading rate,
however high the slope is.

A cell is **dug without approval** if it was last seen more than the tolerance below its level, and
then by its whole depth below it. Until its phase is approved, its level is its original height. A
finished cell's is its highest height in any verified survey measured after the finish, or its target
less the plan's topsoil if that's lower. It has none until there is such a survey. An amendment may
lower it (see below).

A survey that gives a height for a cell that's in aftercare, or has any seasons, has to give its
**topsoil** too, unless the plan's is 0. Otherwise it gets 409 `topsoil_missing`, which is checked
last. Such a cell may still be left out altogether. A topsoil of 0 is a measurement, and costs the
seasons. On other cells, topsoil that isn't measured counts as none.

A decision needs a verified survey within the plan's `survey_valid_days`, no survey waiting, and no
cell dug below the floor or without approval. The latest verified survey has to have every cell
whose phase is being dug or is still to be approved. What's kept of the deposit has to cover the
remaining work, including the new phase's. Phases go in order, and each has to fit the permitted
area. A floor that was raised while its cell was being dug needs a new survey too (see below).

**A survey may still leave out phase 0 and finished phases, and that can hide things** until one
measures them, so the surveyor should look at its `unsurveyed_m2`.

- An untouched cell in phase 0 stays so, and holds no deposit, even if it has been dug or tipped on.
- A finished cell is open and priced at the worst case. But digging it again, even below its floor,
  stops no decision, and the worst case doesn't cover such a hole or a new heap.
- Digging between the finish and a cell's first reading after it is never counted as unapproved,
  since that reading sets its level.
- A slope beside a cell that's left out is judged by that cell's last known height.

## Amending a plan

An amendment has a `reason` of 1 to 2,000 characters. It may replace the five `rates` together, the
permitted area, and cells' floors, targets and phases. Its grids have the plan's shape, and `null`
leaves a cell as it is. It's refused for the first of these:

1. 400 if it changes no value, or the amended plan would be refused at registration.
2. 409 `phase_approved` if a cell would leave or join an approved phase, finished or not.
3. 409 `floor_fixed` if it changes the floor of a finished cell, or of one that was ever seen below
   its old or new floor.
4. 409 with a decision's own code, if the surveys wouldn't allow a decision now, under the old plan.
5. 409 `too_much_open_ground`, and then `deposit_short`, if the amended pit would have more open than
   it permits, or too little deposit.

One that changes only rates skips 4 and 5, and may leave a shortfall. The signed record has `number`,
`reason`, `signed`, `open_area_m2`, `remaining_cost` and `replant_cells`, the cells that lost seasons.
The list of amendments leaves out the last. A preview gives refusals 1 to 3 in the same way, and
otherwise 200 with those three figures and `refusal`, which is the code from 4 or 5, or null.

The new plan applies at once:

- Every cell's stage and work are judged again from what surveys have already found. So are slopes,
  as a survey with the same readings would judge them, unless only rates change.
- A cell whose target changes loses its seasons, unless it was last seen within the tolerance of the
  new one. Other cells keep theirs.
- A finished cell's level drops to its new target less the plan's topsoil, if that's lower, and an
  amendment never raises it. Later surveys raise it to the height they find, but no higher than the
  target less the topsoil.
- If the floor of a cell that's being dug is raised, decisions get `survey_needed` until that cell
  has been in a verified survey measured after the amendment, even if its phase is finished meanwhile.

## Limits

- **Topsoil counts before the ground under it is shaped.** It's taken to be lifted and put back at no
  cost, so spreading it on the pit's floor frees that part of the deposit.
- **A plan's phases can block each other.** Ground at the foot of a later phase's steep face can't be
  restored until that phase is dug. A plan is accepted even if its permitted area has no room for
  both, and it then takes an amendment to go on.
- **The floor limits the surface,** and not the ground under the topsoil. A hole 3 m below the floor
  with 3 m of topsoil in it is never reported, and may cost more than the worst case that was held.
- **Finishing a phase isn't a signed record.** Only the server's log says who did it.
- **Records have no quota,** and are kept in memory for good. At 100,000 cells a survey takes up to
  6 MB, an amendment keeps the whole plan that it replaced, and any change writes the whole pit to
  disk again. So a pit's own people could fill the server. With 512 MB, large requests got 503 after
  55 surveys.

## What's proved, and what's tested

The proofs say what's true when a step completes, and most don't rule out a crash. They trust the
store, sign-in, and the server's clock except where it says otherwise. They also share these gaps:

- **They're about what's recorded.** The ground is as verified surveys last found it, on the dates
  that those give. A payment counts until it's cancelled, even if it has bounced.
- **"The county" is any officer or chief.** Who can become one, or be dismissed, is only tested.

### Proved of a pit, for every plan and survey

- **Open ground.** An approval leaves no more open than is permitted, and makes only that phase
  diggable. Phase 0 never is, and nor is a finished phase again. Ground is untouched just as
  described above, and all other ground is open until it's restored.
- **Restored ground.** A cell that the latest verified survey left out isn't restored. Nor is one
  that may still be dug, is below the floor, is off its target, lacks topsoil, is steep, or has too
  few seasons. A survey marks just the cells that are steep as described above. So the top of an
  unplanned bank that it finds above untouched ground isn't restored, and unless that's untouched
  too, the deposit holds its regrading.
- **The remaining work.** In earthworks or aftercare, a cell's work brings it within the tolerance
  of its target with its topsoil on, and fills any hole below the floor. Earth is moved no further
  than the target. Other open ground is priced at the worst case above, which is never less work
  than was last measured there. The total is the sum over the cells, none of which is negative, and
  its price never overflows or is rounded down. Digging an approved cell, with its subsoil no lower
  than the floor, never raises that cell's needs. This takes it that regrading cures a slope, and
  that topsoil which is on a cell can be used again.
- **The deposit.** After a decision, what's kept covers that work, and is never zero while ground is
  open. A later survey, inspection, change of rates or cancellation may still leave a shortfall.
  What's retained, the shortfall and the surplus are worked out exactly, and never overflow.
- **Cancellations.** One lowers what's paid, and changes nothing else in the pit. The pit takes any
  amount up to what it has been paid, however much was released. No other step leaves more released
  than is paid, and nothing is approved or released while that's so.
- **Decisions.** One is accepted if it meets the rules for a decision above, and otherwise is
  refused and changes nothing. Its `may_dig` has every cell that may be dug, and no other. Nothing is
  approved or released while the latest verified survey leaves out any of an unfinished phase.
- **Digging again.** A survey sets and raises a finished cell's level as described above, and only
  an amendment lowers it. Nothing is approved or released while a cell was last seen more than the
  tolerance below its level.
- **Digging too deep.** The volume below the floor includes every cell that's too deep, whatever the
  others hold. The figures name each one, and no decision is made while there's one. A cell is
  judged by its surface, with any topsoil on, as it was last surveyed.
- **Seasons.** A cell gains one only by a pass on finished earthworks, and one at a time, until its
  planting is established. After the first, a pass counts if, and only if, it's in a later year than
  the last that counted, at least 180 days after it, and no year was missed. A pass loses no season
  unless a year was missed. A failure, or a survey that finds the earthworks unfinished, starts the
  count again.
- **Unmeasured topsoil.** The pit refuses a survey that's rightly dated, with no other waiting, just
  when it lacks topsoil as described above. Whatever happens while one waits, verifying it takes a
  cell's seasons only for a height, a slope or a measured topsoil. One that an earlier release left
  waiting has 0 for unmeasured topsoil, and may still cost seasons.
- **The order of events.** A survey that the pit holds when a phase is finished never counts for how
  it was left. No season or decision is dated before the survey that it rests on. Both hold even if
  the clock is set back. The pit can't notice a wrong clock that's later than its surveys.
- **Plans and readings.** A plan that's accepted has the heights and phases that were sent, room for
  topsoil, and no steep target beside a cell that's to be dug. A survey's readings are the ones that
  were sent, and a `null` never becomes one. A new survey isn't dated before 1970. Reading the
  request's JSON is only tested.
- **Amendments.** An amended plan has the values that were sent, and the old ones elsewhere. Like a
  new one, it has room for topsoil and no steep target beside a cell that's to be dug. The pit takes
  it unless one of refusals 2 to 5 applies, and otherwise doesn't change. Seasons, levels and slopes
  then change just as described above, and new rates alone change no cell. If it raises the floor of
  a cell that's being dug, nothing is approved or released until a verified survey that's dated after
  the amendment has measured that cell.

### Proved for every route, and checked again on every write

- Only the county adds a pit, which starts with nothing but its plan. No pit is removed. Only the
  county appoints and dismisses a pit's people, and nobody changes role at a pit.
- A plan changes only by the county's recorded amendment, which keeps the plan that it replaced. The
  site, its original heights and the other terms never change.
- An amendment makes no cell diggable, and raises no level. Unless it changes only rates, it leaves
  the open ground within the permitted area and the work covered.
- An amendment doesn't change how much of the digging that verified surveys have found counts as too
  deep or unapproved. Digging that they haven't found yet is judged by the new plan, even if it was
  done under the old one.
- A record is added only by the right role, with that person's id and the time. It's never changed
  or removed.
- What a pit has been paid starts at zero, grows by just its recorded payments, and shrinks by just
  the amount of each one that's cancelled. Only the county cancels a payment, and only once. So what's
  paid is the sum of the payments that aren't cancelled.
- What's released grows by just the recorded releases. After a recorded decision, no more is
  released than is paid.
- Ground becomes diggable just when a recorded decision approves its phase, which has to fit the
  area. Every recorded decision leaves the work covered. Only the operator finishes a phase.
- Heights and topsoil change only when the surveyor verifies the survey that was waiting, and then
  to its readings. A season is added only where a recorded inspection passed that cell.

### Proved of who sees a pit

A route can read a pit or its records only for the county, or for someone with a current role there.
The check that lets them in gives anyone else the same 404 as for a pit that doesn't exist.

It's only tested that no route skips that check to give away who works at a pit, or how many pits or
records there are. Those tests compare every reply to outsiders, with and without a hidden pit and
its records.

### Only tested

- That each route passes the pit what was asked for, with the right date, and sends its answer back.
- Which code a refusal gives, and the next phase's outlook.
- The figures in an amendment's record, all of a preview, and that `/plans/:n` picks the right plan.
- That an amendment which changes nothing is refused.
- The other survey figures, and that they name no cell wrongly.
- That a sound plan, new or amended, is accepted, and the checks on its phases' numbers and sizes.
- Which references a payment may have, and that one is used again only once it's cancelled.
- That the route cancels any payment that isn't cancelled yet, and that a pit can be read afterwards.
- That the list of payments shows each with its own cancellation.
- That only a chief appoints or dismisses an officer, that a pit's people can't be officers, which
  chief may dismiss which, and that a dismissal lasts.
- That a start warns just when `COUNTY_NAME` belongs to someone who isn't a sitting chief.
- Which names may join, and that the county can appoint each of them.
- That `GET /officers` has just those with the county's rights, and is only for chiefs.
- That a pit from an earlier release keeps what it had, and gets its levels. That its slopes are
  judged again is proved.
- Races, crashes and retries.

Open area, costs, figures, decisions, amendments and previews are also compared with a plain model
over long random histories, on a level site and a hilly one. So are payments and cancellations, which
also go through the routes in random orders. test/run.stet takes a site of 100,000 cells through the
built server.

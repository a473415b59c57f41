# Gravel Pit Phase Release

A gravel pit may open new ground only as it restores the old, and its county holds a deposit against
the cost of that work. This HTTP service compares ground surveys with the pit's restoration plan,
before the county approves the next phase of digging or releases part of the deposit.

Four kinds of people use it. The **operator** digs the pit, and submits surveys of its heights. The
**surveyor** verifies or rejects each survey. The **ecologist** inspects the planting, season by
season. The **county** registers and amends the plan, appoints those people, records payments and
decides. Its **officers** act for it, and are appointed by a **chief** officer.

## Terms

- A pit's site is a grid of square **cells**. Its **plan** gives each cell an original height, a
  floor, a target and a phase.
- The **floor** is the lowest that a cell may ever be dug.
- The **target** is the height at which the cell has to be left, with its topsoil on. The target
  less the plan's depth of topsoil is the **target's subsoil**.
- The **tolerance** is how far a cell may be from its original height or its target, and still be at
  it. It doesn't apply to the floor or the topsoil.
- A **phase** is a set of cells that are approved together, in order from 1. Phase 0 is never dug.
  The operator **finishes** a phase by giving up the right to dig it.
- A cell's **level** is the height below which it may not be dug now. That's its original height
  until its phase is approved. Once the phase is finished, it's set by later surveys.
- A **season** is a calendar year (UTC) in which a cell's planting passes inspection.
- A cell is **restored** once digging there is over, a survey finds it at its target with its topsoil
  on and no steep slope, and its planting has passed in as many successive seasons as the plan asks.
- **Open ground** has been approved for digging, or disturbed, and isn't restored yet. The plan's
  **permitted area** limits how much an approval may leave open.
- The **remaining work** is what it would take to restore the open ground, and is priced at the
  plan's **rates**. What's **retained** of the deposit is what was paid, less what was released. Any
  that's missing to cover the work is a **shortfall**, and any that's left over is a **surplus**.
- A **decision** approves a phase, releases some of the deposit, or does both.

## Taking a pit through its first phase

Build the server and start it:

    stet build
    COUNTY_NAME=county COUNTY_PASSWORD='a long password' tmp/main

That makes the county's chief officer, if the name is new. The server listens on `HOST` and `PORT`
(127.0.0.1:8080), and keeps its data in the folder `DATA` (data).

Run the rest in another shell, with curl, on a server that has no data yet. A comment that begins
with a quotation mark shows part of the next reply. First the county registers a pit of four cells,
with room for two to be open, and appoints its people. This plan asks for just one season, so that
you needn't wait a year.

```sh
call() { curl -s -X "$2" "127.0.0.1:8080$3" -H "Authorization: Bearer $1" ${4:+--json "$4"}; echo; }
field() { sed -E "s/.*\"$1\":\"([^\"]*)\".*/\1/"; }
enter() { curl -s "127.0.0.1:8080/$1" -d "name=$2&password=a+long+password" | field token; }

county=$(enter login county)
operator=$(enter join olga) surveyor=$(enter join sam) ecologist=$(enter join eva)
pit=/pits/$(call $county POST /pits '{"name": "North", "plan": {
  "terms": {"cell_size_m": 10, "max_open_area_m2": 200, "max_slope_percent": 50,
    "tolerance_m": 0.1, "topsoil_m": 0.3, "planting_seasons": 1, "survey_valid_days": 90,
    "rates": {"fill_per_m3": 4, "cut_per_m3": 2, "topsoil_per_m3": 20,
      "regrading_per_m2": 1, "planting_per_m2": 3}},
  "original_m": [[100, 100], [100, 100]], "floor_m": [[90, 90], [90, 90]],
  "target_m": [[98, 98], [98, 100]], "phases": [[1, 1], [2, 0]]}}' | field id)
call $county PUT $pit/people/olga '{"role": "operator"}'
call $county PUT $pit/people/sam '{"role": "surveyor"}'
call $county PUT $pit/people/eva '{"role": "ecologist"}'
```

Once a survey is verified and the deposit is paid, the county approves phase 1. The deposit has to
cover restoring both of its cells from the floor.

```sh
# A survey has to be dated after the step before it, so this waits a second.
survey() {
  sleep 1
  call $operator POST $pit/surveys "{\"measured_at\": \"$(date -u +%FT%TZ)\", $1}"
}
verify() { call $surveyor POST $pit/surveys/$1/review '{"verdict": "verified"}'; }

survey '"heights_m": [[100, 100], [100, 100]]'
verify 1
call $county POST $pit/payments '{"amount": 10000, "reference": "bond 1"}'

# "may_dig":[[0,0],[0,1]],"released":0.00,"retained":10000.00,"open_area_m2":200
call $county POST $pit/decisions '{"approve_phase": 1}'
```

The operator digs. Phase 2 has to wait, since all of the permitted area is open.

```sh
# "dug_m3":1600.000,"filled_m3":0.000,"below_floor_m3":0.000
survey '"heights_m": [[92, 92], [100, 100]]'
verify 2

# "error":"too_much_open_ground"
call $county POST $pit/decisions '{"approve_phase": 2}'
```

The operator finishes the phase, fills it to its target and spreads the topsoil. After a survey has
shown that, the ecologist passes the planting.

```sh
call $operator POST $pit/phases/1/finish

# "dug_m3":1600.000,"filled_m3":1200.000
survey '"heights_m": [[98, 98], [100, 100]], "topsoil_m": [[0.3, 0.3], [null, null]]'
verify 3
call $ecologist POST $pit/inspections '{"planting": [["passed", "passed"], [null, null]]}'

# "stages":[["restored","restored"],["untouched","untouched"]]
call $operator GET $pit/map
```

Now there's room for phase 2. The county approves it, and releases all that it doesn't need.

```sh
# "next_phase":{"phase":2,"open_area_m2":100,"deposit_needed":4540.00,"refusal":null}
call $county GET $pit

# "may_dig":[[1,0]],"released":5460.00,"retained":4540.00
call $county POST $pit/decisions '{"approve_phase": 2, "release": 5460}'
```

## How a pit is judged

Only verified surveys count. A cell is in one of these stages:

| Stage | Meaning | The deposit covers |
|-|-|-|
| `untouched` | Not approved, and within the tolerance of its original height (see below) | nothing |
| `digging` | Approved, and the phase isn't finished | the worst case |
| `unsurveyed` | Not in the latest verified survey, or that's from before the phase finished | the worst case |
| `earthworks` | Off its target, below the floor, short of topsoil or steep | what was measured, and planting |
| `aftercare` | Shaped and topsoiled, but planting hasn't passed in enough successive seasons | planting |
| `restored` | All of that is done | nothing |

Every stage but the first and the last is open ground. The **worst case** is filling from the floor
(or from lower, if it was last seen there, less the plan's topsoil that it had), cutting what was
last seen above the target's subsoil, and all of the topsoil, regrading and planting.

A cell in phase 0 is **untouched** only if it has never been seen outside that tolerance. One whose
phase is still to be approved is untouched whenever it was last seen within it, however high it has
been, unless it was ever seen further below its original height than the tolerance plus the plan's
topsoil. No cell that was ever seen below its floor is untouched.

A cell is **steep** if it's at the foot of a slope that's over the limit, where the plan doesn't leave
one. If a survey leaves that foot untouched and the top not, the top is steep too, until the next
verified survey or an amendment judges it again. A steep cell that's open holds the regrading rate,
however high the slope is.

A cell is **dug without approval** if it was last seen more than the tolerance below its level, and
then by its whole depth below it. A cell that may be dug has no level. A finished cell's is its
highest height in any verified survey measured after the finish, or its target's subsoil if that's
lower. It has none until there is such a survey. An amendment may lower it (see below).

Planting can pass only in aftercare or on restored ground. After the first, a pass adds a **season**
if it's in a later year than the last that counted, and at least 180 days after it. One that comes
too soon adds none, but its year isn't a missed one. The count starts again if the planting fails, if
a survey finds the earthworks unfinished, or if a year is missed before there are enough seasons.

A survey that gives a height for a cell that's in aftercare, or has any seasons, has to give its
**topsoil** too, unless the plan's is 0. Otherwise it gets 409 `topsoil_missing`, which is checked
last. Such a cell may still be left out altogether. A topsoil of 0 is a measurement, and costs the
seasons. On other cells, topsoil that isn't measured counts as none.

A **decision** needs a verified survey within the plan's `survey_valid_days`, no survey waiting, and
no cell dug below the floor or without approval. The latest verified survey has to have every cell
whose phase is being dug or is still to be approved. What's kept of the deposit has to cover the
remaining work, including the new phase's. Phases go in order, and each has to fit the permitted
area. A floor that was raised while its cell was being dug needs a new survey too (see below).

## Routes

| Route | Who | What |
|-|-|-|
| `POST /join`, `POST /login` | anyone | `name`, `password`. Answers with a bearer `token` |
| `POST /logout`, `PUT /password` | signed in | The first ends that session. The second takes `old_password`, `new_password` |
| `GET /officers` | chief officer | `officers`: each officer's and chief's `name` and `is_chief`, oldest account first |
| `PUT`, `DELETE /officers/:name` | chief officer | Appoints or dismisses a county officer, or dismisses an earlier chief |
| `POST /pits` | county | `name`, `plan` |
| `GET /pits` | signed in | The pits that you may see |

Send the token as `Authorization: Bearer TOKEN`. The other routes are under `/pits/:id`. The county
and all of that pit's people may use each `GET`.

| Route | Who | What |
|-|-|-|
| `GET` (the pit itself) | | Open area, remaining work, deposit, and what the next phase needs |
| `GET /plan`, `/map`, `/people` | | The plan in force; each cell's stage and seasons; who has which role |
| `GET /plans/:n` | | The plan as amendment n left it. 0 is the registered plan |
| `PUT`, `DELETE /people/:name` | county | `role`: `operator`, `surveyor` or `ecologist` |
| `POST /payments` | county | `amount`, `reference` |
| `POST /payments/:n/cancel` | county | `reason`, of 1 to 2,000 characters |
| `POST /surveys` | operator | `measured_at`, `heights_m`, optionally `topsoil_m`. Answers with the figures |
| `POST /surveys/:n/review` | surveyor | `verdict`: `verified` or `rejected`, optionally `note` |
| `POST /phases/:n/finish` | operator | Gives up the right to dig that phase, for good |
| `POST /inspections` | ecologist | `planting`: a grid of `"passed"` and `"failed"`, optionally `note` |
| `POST /decisions` | county | `approve_phase`, `release` or both, optionally `note` |
| `POST /amendments` | county | `reason`, and any of `rates`, `max_open_area_m2`, `floor_m`, `target_m`, `phases` |
| `POST /amendments/preview` | county, or the pit's people | The same body. It changes nothing |
| `GET /surveys`, `/inspections`, `/payments`, `/decisions`, `/amendments` | | Oldest first, 50 at a time, or `?limit=` 1 to 200. Pass `next` as `?from=` |
| `GET /surveys/:n`, `/surveys/:n/readings`, `/inspections/:n`, `/decisions/:n`, `/amendments/:n` | | One record |

A grid is a list of rows, of up to 100,000 cells in all, and a cell is named `[row, column]`, from 0.
In a survey or an inspection, `null` leaves a cell out. Heights are in metres, to the millimetre, and
money has two decimal places. A `note` has up to 2,000 characters.

A step that the pit refuses gets a 409, with one of the codes in src/refusal.stet. Appointing someone
who may not hold that role gets 409 `role_conflict`. To retry a write safely, such as a release, send
an `Idempotency-Key` header. A key lasts for a day, and a repeat gets 409 `already_done` if the first
reply was too large to keep.

`POST /join` gives 400 `bad_name` for a name of over 64 bytes, or with an `@`, since nobody can tell
here whose address that is. A chief's name from `COUNTY_NAME` may have an `@`.

## Amending a plan

The county changes a plan by an **amendment**, and any of the pit's people can preview one first. To
go on with the example, a deeper floor for phase 2 needs a larger deposit:

```sh
deeper='{"reason": "More gravel in the south", "floor_m": [[null, null], [88, null]]}'

# "remaining_cost":5340.00,"replant_cells":[],"refusal":"deposit_short"
call $operator POST $pit/amendments/preview "$deeper"
call $county POST $pit/payments '{"amount": 800, "reference": "bond 2"}'

# "open_area_m2":100,"remaining_cost":5340.00
call $county POST $pit/amendments "$deeper"
```

An amendment has a `reason` of 1 to 2,000 characters. It may replace the five `rates` together, the
permitted area, and cells' floors, targets and phases. Its grids have the plan's shape, and `null`
leaves a cell as it is. It's refused for the first of these:

1. 400 if it changes no value, or the amended plan would be refused at registration.
2. 409 `phase_approved` if a cell would leave or join an approved phase, finished or not.
3. 409 `floor_fixed` if it changes the floor of a finished cell, or of one that was ever seen below
   its old or new floor.
4. 409 with a decision's own code, if the surveys wouldn't allow a decision now, under the old plan.
5. 409 `too_much_open_ground`, and then `deposit_short`, if the amended pit would have more open than
   it permits, or too little deposit.

One that changes only rates skips 4 and 5, and may leave a shortfall. The signed record has `number`,
`reason`, `signed`, `open_area_m2`, `remaining_cost` and `replant_cells`, the cells that lost seasons.
The list of amendments leaves out the last. A preview gives refusals 1 to 3 in the same way, and
otherwise 200 with those three figures and `refusal`, which is the code from 4 or 5, or null.

The new plan applies at once:

- Every cell's stage and work are judged again from what surveys have already found. So are slopes,
  as a survey with the same readings would judge them, unless only rates change.
- A cell whose target changes loses its seasons, unless it was last seen within the tolerance of the
  new one. Other cells keep theirs.
- A finished cell's level drops to its new target's subsoil, if that's lower, and an amendment never
  raises it. Later surveys raise it to the height they find, but no higher than that subsoil.
- If the floor of a cell that's being dug is raised, decisions get `survey_needed` until that cell
  has been in a verified survey measured after the amendment, even if its phase is finished meanwhile.

## Repairs, backups and upgrades

### Putting a wrong payment right

If a payment was mistyped, or it bounces, the county cancels it by its number. Its reference is then
free, so the right amount can be recorded under it, as a new payment:

```sh
# "number":3
call $county POST $pit/payments '{"amount": 45400, "reference": "bond 3"}'

# "payment":3,"amount":45400.00,"reason":"An extra zero"
call $county POST $pit/payments/3/cancel '{"reason": "An extra zero"}'

# "number":4
call $county POST $pit/payments '{"amount": 4540, "reference": "bond 3"}'
```

The whole amount comes off the deposit's `paid` at once, whatever the surveys say. That may leave a
shortfall, but earlier decisions stand, and ground that's approved may still be dug. The payment stays
in `GET /payments`, where its `cancelled` has the cancellation's `reason` and `signed` in place of
null. Cancelling it again gets 409 `already_cancelled`.

That's so however much has been released. What's `retained` may then be negative, and the
`shortfall` includes what the county is owed back, even with no ground open. Nothing is approved or
released until it's paid.

### Replacing a chief officer

If a chief leaves, or their password is stolen, take these steps:

1. Restart the server with a new `COUNTY_NAME` and `COUNTY_PASSWORD`. The name has to be one that no
   account has ever had, or no chief is made. Anyone can take a name by joining. If it belongs to
   anyone but a sitting chief, the log warns that "no working admin has the admin's name".
2. Log in as the new chief, and send `DELETE /officers/OLD_NAME`. The old chief loses all county
   rights at once, and a restart with their name doesn't bring those back. What they signed stays.
   A chief may appoint them afresh as an officer.
3. Send `GET /officers`, which lists everyone who has the county's rights now, and dismiss any whom a
   thief may have appointed, by `DELETE /officers/NAME`. Copy each name from the list and
   percent-encode it, since two names can look alike.
4. Check `GET /pits/:id/people` at each pit too, and dismiss any of those whom a thief may have
   appointed. Everyone keeps their rights until they're dismissed.

A chief can dismiss only those who were made earlier, and gets 403 for themselves or a later one.
Chiefs who were made before that was possible rank equally, so it takes a new one to dismiss them.

### Backing up

Stop the server with Ctrl-C or SIGTERM, and wait for it to exit. Then copy its whole data folder,
and start it again. Keep the copy on another machine too.

    cp -a data backup

To restore that copy, stop the server, put the copy in the folder's place, and start the server.
Whatever was saved after the backup is lost.

    mv data data.damaged && cp -a backup data

### Upgrading

Back up first. Pits from an earlier release are upgraded as they're opened, and going back then
needs the backup. If you joined under an email address while that was allowed, join again under
another name. The old account can still log in, but can't be appointed.

## Limits

### What a survey can miss

- **A survey may leave out phase 0 and finished phases,** so the surveyor should look at its
  `unsurveyed_m2`. An untouched cell in phase 0 then stays so, and holds no deposit, even if it has
  been dug or tipped on. A finished cell is open and priced at the worst case. But digging it again,
  even below its floor, stops no decision, and the worst case doesn't cover such a hole or a new
  heap. A slope beside a cell that's left out is judged by that cell's last known height.
- **Digging just after a finish isn't counted as unapproved,** since a cell's first reading after
  the finish sets its level.
- **After a rejection, decisions rest on the survey before it,** whatever the rejected one showed.
- **A survey that's held back until after an approval** shows none of that phase's digging as
  unapproved, even if it's dated before the approval.
- **No slope is measured at the site's edge.** A cell there can be restored however far it lies below
  the land outside, so include a border of cells in phase 0.
- **The floor limits the surface,** and not the ground under the topsoil. A hole 3 m below the floor
  with 3 m of topsoil in it is never reported, and may cost more than the worst case that was held.
- **Topsoil counts before the ground under it is shaped.** It's taken to be lifted and put back at no
  cost, so spreading it on the pit's floor frees that part of the deposit.

### Mistakes that last

- **A typing slip in a verified survey can be permanent.** If it has 10 for 100 in a later phase, that
  cell stays open until it's restored, its floor can't be amended, and the figures always show it as
  once dug below the floor.
- **So can the harm of a clock that was ahead.** If it was a year ahead, two passes on one real day
  count as two seasons, and the deposit may be released. A survey that's verified with such a date
  blocks decisions and new surveys until that date comes.
- **A survey's `/readings` show unmeasured topsoil as 0.** Sending that back in a new survey makes it
  a measurement, which costs the cell its seasons.
- **Names and payment references can look alike,** as with a Cyrillic о for an o. So the county could
  appoint the wrong person, or count one payment twice.

### What the county can't do

- **It can't stop digging by itself.** It can't raise a floor on a stale survey, which is one older
  than `survey_valid_days`, and only an operator can submit a survey or finish a phase.
- **It can't see who finished a phase,** except in the server's log, since that isn't a signed record.
- **It isn't warned when a plan's phases block each other.** Ground at the foot of a later phase's
  steep face can't be restored until that phase is dug. A plan is accepted even if its permitted area
  has no room for both, and it then takes an amendment to go on.

### Sizes and storage

- **Each kind of request has a largest size,** and a body over it gets 413. That's 8,388,608 bytes
  for a new pit, 6,291,456 for an amendment or its preview, 4,194,304 for a survey or an inspection,
  and 65,536 for any other. Spaces count, so the largest plan may not fit if it's indented.
- **Records have no quota,** and are kept in memory for good. At 100,000 cells a survey takes up to
  6 MB, an amendment keeps the whole plan that it replaced, and any change writes the whole pit to
  disk again. So a pit's own people could fill the server. With 512 MB, large requests got 503 after
  55 surveys.
- **After a crash, a journal that's cut short is taken as it is.** The journal is the file in which
  changes are saved. If its end is lost, as in a bad copy, the server starts without those changes.
  After a clean stop it refuses to start on such a file, so back up only a server that you've stopped.

## What's proved, and what's tested

The proofs say what's true when a step completes, and most don't rule out a crash. They trust the
store, sign-in, and the server's clock except where it says otherwise. They're about what's recorded:
the ground is as verified surveys last found it, on the dates that those give, and a payment counts
until it's cancelled. "The county" is any officer or chief.

### Proved of a pit, for every plan and survey

- **Cells.** Stages, steep cells and levels are just as "How a pit is judged" says. So no cell that
  the latest verified survey left out is restored.
- **Decisions.** One is accepted just when it meets the rules above, and otherwise changes nothing.
  An approval fits the permitted area, and makes only its own phase diggable, which is never phase 0
  or a finished one. `may_dig` has just the cells that may be dug.
- **The deposit.** After a decision, what's retained covers the remaining work, and isn't zero while
  ground is open. That, the shortfall and the surplus are exact, and never overflow. Any amount up to
  what's paid can be cancelled, which changes nothing else in the pit. No other step leaves more
  released than is paid.
- **The remaining work.** A cell in earthworks or aftercare needs just what brings it to its target,
  within the tolerance, with its topsoil on and out of any hole below the floor. This takes it that
  regrading cures a slope, and that topsoil can be used again. Other open ground needs the worst
  case, which is never less than was last measured. Digging an approved cell, with its subsoil no
  lower than the floor, never raises its needs. The total's price never overflows or is rounded down.
- **Digging too deep.** The work is the sum over the cells, and none makes up for another. The figures
  name each cell that's steep or below the floor, and count all of the volume below it.
- **Seasons.** They're counted as described above. A survey that's otherwise acceptable is refused
  just when it lacks topsoil that it has to give, and verifying one takes seasons only for something
  that it measured. One that an earlier release left waiting has 0 for unmeasured topsoil, and may
  still cost seasons.
- **The order of events.** Even if the clock is set back, a survey that the pit holds when a phase is
  finished never counts for how it was left, and no season or decision is dated before its survey.
- **Plans and readings.** An accepted plan, amendment or survey has the values that were sent, and a
  `null` leaves its cell out. A plan has room for topsoil, and no steep target beside a cell that's
  to be dug. A new survey isn't dated before 1970.
- **Amendments.** The pit accepts a sound one unless one of refusals 2 to 5 applies, and otherwise
  doesn't change. Seasons, levels, slopes and raised floors then follow "Amending a plan", and new
  rates alone change no cell.

### Proved for every route, and checked again on every write

- Only the county adds a pit, which starts with nothing but its plan and is never removed. Only the
  county appoints and dismisses its people, and nobody changes role there.
- A record is added only by the right role, with their id and the time, and is never changed or
  removed. Only the operator finishes a phase.
- What's paid is the sum of the payments that aren't cancelled, and what's released is the sum of the
  recorded releases. Ground becomes diggable just when a recorded decision approves it, within the
  area. Every decision leaves the work covered, and no more released than is paid.
- Heights and topsoil change only when the waiting survey is verified, and then to its readings. A
  season is added only where a recorded inspection passed that cell.
- A plan changes only by a recorded amendment, which keeps the old plan. The site, its original
  heights and its other terms never change. An amendment makes no cell diggable, and raises no level.
  Unless only rates change, it leaves the open ground within the area and the work covered. It
  doesn't change how much of the digging that verified surveys have found is too deep or unapproved,
  but any that they find later is judged by the new plan.

It's also proved that a route can read a pit or its records only for the county or someone with a
current role there, and that this check gives anyone else the same 404 as for no pit at all.

### Only tested

These have tests, and no proof.

- **Routes.** Each reads its JSON, passes the pit what was asked for with the right date, and sends
  back the answer or the right refusal's code. It copes with races, crashes and retries. None tells
  an outsider who works at a pit, or how many pits or records there are.
- **Figures.** The other survey figures are right, and name no cell wrongly. So are the next phase's
  outlook, an amendment's figures, all of a preview, and the plan that `/plans/:n` picks.
- **Plans.** A sound plan is accepted, its phases' numbers and sizes are checked, and an amendment
  that changes nothing is refused.
- **Payments.** References are checked, and used again only once they're cancelled. The route cancels
  any payment that isn't cancelled yet, and the pit and its list of payments then read correctly.
- **Accounts.** All of the rules on joining, sessions, officers and chiefs are only tested, including
  who is on the list of officers, and the warning at a start.
- **Upgrades.** A pit from an earlier release keeps what it had, and gets its levels. That its slopes
  are judged again is proved.

A pit is also compared with a plain model over long random histories, and test/run.stet takes a site
of 100,000 cells through the built server.

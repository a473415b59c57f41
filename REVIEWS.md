# Reviews

## 2027-01-09, at 8c2a688

I read the code and drove the built server. I tried README.md's examples, odd amounts, dates, names,
reasons and cursors, strangers and wrong roles, repeats under one key, cancellations racing releases,
and `kill -9` among four writers. At 100,000 cells I tried both 250 by 400 and one column, with 700
records and 43 pits. The money always added up, nothing acknowledged was lost, and nothing panicked.
The wrong clock below was simulated in a scene. I didn't try data from an earlier release.

### Bug: a new chief can't find the officer whom a thief appointed, and so can't dismiss them

**Input.** Someone joins as `mallory`, and sends `PUT /officers/mallory` with the stolen login of the
chief, `county`. The owner, who doesn't know that name, follows "Replacing a chief officer" in
README.md: they restart with `COUNTY_NAME=chief2`, send `DELETE /officers/county`, and then look in
the log for officers to dismiss.

**The right answer.** The new chief can dismiss that officer. Step 3 says to, and to find them in the
log. Otherwise the thief keeps the county's rights, which replacing the chief is meant to end.

**What it did.** The log has only these lines, and `mallory` is nowhere in it, not even for the join:

    audit: attempt … PUT /officers/:name caller m0664a477b90808d29c32262e5cb68d5e on -
    app: m0664a477c0f924a1f2a8122ff0ddd165 now has role 1

`DELETE /officers/` with that id gets 404, since it takes a name. No route gives the name for an id
until that person signs a record. After the old chief's dismissal, `mallory` read the pit and its
payments, dismissed its surveyor and appointed another, and still wasn't named in any reply or in the
log. They then cancelled a payment and released the other 5,000 of the deposit, with a 201 for each.

### For the owner to decide

These follow the rules as README.md and NOTES.md give them, but could hurt someone. I saw each one.
Unless it says otherwise, the pit has one row, with heights `[100, 100, 100, 100]`, floors of 90,
targets `[98, 98, 98, 100]`, phases `[1, 2, 3, 0]` and README.md's terms, and phase 1 is approved.

1. **A bounced payment can't be cancelled once more is released than the others cover.** Pay 45,400
   and release 100. Cancelling gets 409 `already_released`, though the ticket says that the whole
   amount comes off at once. The pit shows a surplus of 40,760, with no sign that the payment is bad.
   Phase 2 was then approved, and 36,220 more released. This is NOTES.md's open question.
2. **Leaving cells out of a survey hides digging.** Finish phase 1 and survey it at 98. A survey of
   `[null, 100, 100, null]` then allows phase 2 and a release of 10,920 out of 20,000. The next finds
   those two cells at 70 and 80, and a shortfall of 16,420. So NOTES.md's rule 8, that nothing is
   released while a finished phase stands dug again, holds only for digging that was measured.
3. **A survey without `topsoil_m` wipes out the planting seasons.** The field is optional, but a
   restored cell that's measured without it goes back to earthworks with no seasons. A corrected
   survey doesn't bring them back, so that costs years. The figures don't say that seasons will be lost.
4. **A typing slip in a verified survey is permanent.** With 10 for 100 in phase 3, and then a correct
   survey, that cell stays open, shows 8,000 m³ as once dug below the floor, and has its floor fixed.
5. **Amending a floor rejudges digging that's done but not yet surveyed.** After the floor is lowered
   to 85, a survey from before the amendment that found 86 shows no offence. After it's raised to 95,
   one that found a lawful 92 shows 300 m³ below the floor, and putting it back gets `floor_fixed`.
6. **Topsoil can hide a hole, or free deposit early.** A surface at 90 with 3 m of topsoil shows
   nothing below the floor, and phase 2 is approved. Spreading 0.3 m on a finished, unfilled floor
   frees 600.
7. **Digging just after a finish isn't unapproved.** Finish phase 1 undug, and survey it at 90.
   Nothing is reported as unapproved, and phase 2 is approved.
8. **A bank can be restored while it's still steep.** With heights `[100, 94, 94, 94]`, targets
   `[100, 96, 94, 94]` and one season, finish and topsoil phase 1, and approve phase 2. Raising the
   area by 1 m² then lets the top be passed and restored. The owner has accepted this, in rule 9.
9. **No slope is measured at the site's edge.** A one-cell pit left 29 m below its original ground is
   restored, and gets its whole deposit back. Neither README.md nor NOTES.md warns of this.
10. **A clock that was a year ahead does lasting harm.** Two passes on one real day restore the ground,
    and its deposit can be released. A survey verified with that date then gets later decisions 409
    `clock_behind`, and true surveys `survey_out_of_order`, until the date comes.
11. **One payment can be counted twice.** After `bond 1`, the same with two spaces, a no-break space
    or a Cyrillic о is accepted. So is a reference of just U+3164, which looks blank.
12. **Phases can block each other,** with targets `[91, 91, 96, 100]` and 100 m² permitted. Amending
    the area got the pit going again.
13. **Records have no quota.** The large test above took 2.1 GB of memory and 4.8 GB of disk, and 26 s
    to start after a kill.

## 2027-01-09, at 5aa745b

A second review, of what the one above left out. No code has changed since, so its bug and its gaps
still stand. I read the code and drove the built server, and didn't check what README.md calls proved.

- **Data from earlier releases.** I built 70ee5b1, d6bb6ab, 1b106a5 and 1aa2808, and took 90 pits with
  random histories to today's release, in one jump or through each in turn. Every signed record read
  back unchanged, and the pits went on working. Eight pits of 99,856 cells survived `kill -9` during
  the starts that upgrade them. Going back to 1aa2808 was refused, and harmed nothing.
- **The data folder.** I tried its journal cut short, corrupted, missing, replaced while in use, behind
  a link and unable to grow, and two servers on one folder. Only gap 6, below, lost anything.
- **Accounts.** I tried over 30 odd names, restarts with each kind of chief's name, a change of password,
  and a key repeated with another body, at another pit and after a dismissal.
- **Load.** 16 callers made 1,445 mixed requests of those large pits, which are hilly and have 999
  phases. None failed or took over 2 s, and the money added up after a kill.

### Bug 1: someone who joins with an email address can never be appointed

**Input.** `POST /join` with the name `olga@example.com`. The county then sends
`PUT /pits/:id/people/olga@example.com` with `{"role": "operator"}`, or `PUT /officers/olga@example.com`.

**The right answer.** 204, since NOTES.md says that anyone may make an account, which the county
appoints by name. If such a name can't be used, the join should be refused, as it is for `a/b`.

**What it did.** The join got 200 and a token, logging in works, and joining again gets 409 `taken`.
But both appointments get 404 `not_found`, as if there were no such account or pit. It's the same with
`%40` for the `@`, after a restart, and for `olga@north`. The join's reply has `"unconfirmed": true`,
but no route confirms or renames an account, and neither README.md nor NOTES.md mentions it. So the
account is useless for good, and nobody is told to join under another name. A chief who's made by
`COUNTY_NAME=chief@example.com` does work, and can be dismissed.

### Bug 2: every ordinary restart warns that the chief isn't a working admin

**Input.** Start the server by README.md's command, stop it, and run the same command again.

**The right answer.** No warning, as at 70ee5b1, since `county` is the sitting chief. Step 1 of
"Replacing a chief officer" relies on the log to say when a name belongs to someone else.

**What it did.** The log says this, although `county` can still register a pit:

    app: WARNING: no working admin has the admin's name. A member has it or once had it, so it isn't added again. To add an admin, give a new name

That's false, and an owner who follows it makes a needless chief, who outranks the real one. It's also
word for word what the log says when a stranger has taken the new chief's name. So the warning that
matters after a theft is one that the owner has seen at every restart. No rights or data are affected.

### For the owner to decide

These follow the written rules too, and I saw each one. The pit is the one in the review above, with
one planting season and 20,000 paid.

1. **The county can't stop digging without the operator.** Once the survey is out of date, raising a
   floor, as for groundwater, gets 409 `survey_needed`. Only the operator can submit a survey or
   finish the phase, so the cell stays `digging` to its old floor until they, or a new operator, do.
2. **Rejecting a survey brings back the one before it.** One that showed 1,000 m³ below the floor was
   rejected, and the whole surplus of 15,460 was released at once, on the survey from before the
   digging. The decision doesn't mention the rejected one.
3. **A survey that's held back hides digging without approval.** Measure phase 2 at 92, have it
   approved on the earlier survey, and then submit that measurement with its true date. Nothing is
   reported as unapproved, though it's dated before the approval, and a release passes.
4. **A survey that waits during an upgrade keeps its old figures.** At d6bb6ab, finish phase 1, survey
   it at 100, and submit it at 90. After the upgrade the surveyor signs figures with nothing dug
   without approval. Decisions then get 409 `dug_unapproved`, and that survey still names no cell.
5. **A dismissed officer can become the operator of a pit that they decided on.** One who signed a
   release was then appointed there, and finished its phase.
6. **After a crash, a journal that's cut short is taken as it is.** With half of the file gone, as
   from a bad copy, the server started without 20 payments and a release. The log said only that it
   removed 371 bytes. After a clean stop, the same cut is refused. README.md doesn't say how to back up.
7. **Names can look alike.** `county` with a Cyrillic о can join beside the chief, and be appointed.
8. **The largest plan may not fit if it's indented.** At 99,856 cells with heights like 1100.125, it's
   accepted with an indent of 2, and gets 413 with 4. README.md gives no limit in bytes.

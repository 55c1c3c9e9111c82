# Reviews

## 2027-01-08, at 5913c3a

**No bug found.** Everything below was tried on the built server, over HTTP.

### What I tried
- **Random repairs.** 1,377 guides of 2 to 8 parts, with circles, shared seals, tied minutes and trays of one compartment, against a separate model of the rules. It agreed on all 133,000 steps and 33,000 corrections, accepted or refused, and on the counts, compartments, replacements, tests and histories. All 206,000 plans led to a finished repair, respected the marks, and were as good as the best of every set of parts.
- **Other callers.** A stranger, another technician and the admin on each repair route; a dismissed engineer; someone else's cursor; and a new account with a deleted one's name.
- **Repeats and races.** One `idempotency-key` after a restart, after a correction, and with another body, repair or caller. Sixteen steps, corrections, publications or joins at once.
- **Restarts.** Ten kills during 4,895 keyed steps lost none and doubled none. A second server on the same data refuses to start, and so does one whose data file was cut in half after a clean stop.
- **Odd input.** Repeated, unknown and null fields, numbers at and past their limits, control characters, and bad paths and cursors.
- **The largest input.** Tangled guides of nearly 1 MiB get a plan within half a second. With 64-letter names, none of the first 13,600 steps of the longest plan took over 0.1 s. An account with 10,000 repairs and a million steps was deleted with no error.

### For the owner to decide
Each of these is deliberate or open to choice, but could hurt a user. The worst come first.

1. **Should one member be able to stop everyone's repairs?** With `STET_MEMORY=64M`, ann sent `leave_on` of `lid` 597,000 times to one repair, in three and a half minutes. Bob's next step got 507. Ann couldn't make room by deleting that repair either: `abandon` got 507, so `DELETE` got 409 `still_open`. Steps worked again once she deleted her account, and no route lets an admin do that for her.
2. **Should deleting an account always take the right password?** README.md says to send it, but for ten minutes after a login it isn't checked. `DELETE /me` got 204 with no password, and also with a wrong one. That deletes all of the member's repairs, open ones too.
3. **Should the only admin be able to leave?** boss's `DELETE /me` got 204, which left nobody to invite members or appoint engineers. A restart with the same `ADMIN_NAME` didn't bring boss back. One with a new name made a new admin, which the log suggests but README.md doesn't.
4. **Should a wrong `abandon` be final?** With the washer's lid off, one `abandon` left a plan with no steps, and taking it back got 409 `closed`. A new repair begins with everything on, so the technician has to report the work again to be led back.
5. **Is a correction that runs out of time at 404 steps acceptable?** On a tangled guide like test/run.stet's, with 50 deep targets, I took an outer part off and refitted it 200 times. A correction then got 422 `over_cpu` each time, as README.md warns, though the ticket for histories asked for 17,000 steps within a second. Another technician's step waited 0.8 s behind such attempts. Deleting a repair of 200,000 steps also got 422, and one of 977,000 got 507 with `STET_MEMORY=128M`.
6. **Should a plan ever ask to lift a mark, and one that it needn't?** This is NOTES.md's open question. With the target `heater` and `rear-panel` marked, the plan begins with `allow_off` of it. A search that's cut short can ask for more. Mark `a` (10 minutes) and `b` (1), and take these targets in order: `x`, behind either; 19 others, each behind either of two outer parts of its own; and `y`, behind `a`. The plan lifts both marks, where `a` would do. It has `"is_best": false`, but its text for `b` still says "The repair can't be finished with every marked part on. Allow b off."
7. **Does a new seal outlast the exchange of its part?** With the old pump off, `fit_seal` of `pump-gasket` and then `replace` of `pump` are both accepted, and no second GSK-7 is owed. That's right if the gasket sits on the machine, and wrong if it left with the old pump. A plan never asks for that order.

Two gaps that the owner has already accepted behave as NOTES.md says: an admin can't dismiss another, and a code outlives the admin who made it.

## 2027-01-08, second review, at 2fcca2a

**No bug found.** I looked where the review above didn't, on the built server, over HTTP.

### What I tried
- **Upgrades.** I saved random repairs with builds of 3643672, 0797234 and 61c4a09, and opened them with today's, both directly and through each in turn. Their counts, compartments, planned steps, sessions and retry keys were kept. After further steps and corrections, each of 400 repairs matched a new one that was given just its standing steps, and could be finished. An older build refuses the newer data, and does it no harm.
- **Middle-sized guides.** 192 guides of 30 to 120 parts, with seized screws and marks, each in two orders of its parts, ways and targets. No plan with `"is_best": true` was beaten by the other order, or by a separate exact solver, which finished on 159 of the guides. Fetching a new plan after every step always led to a finished repair.
- **The largest repairs, to their last step before `finish`.** Three guides of 500 parts and 8,000 sets: with 50 blockers and seals a part, with eight ways a part, and with 64-letter names. Corrections at 17,000 to 18,000 steps took at most 0.31 s, also after a kill. Step 1's retry still counted once. During 64 tangled plans at once, another technician waited at most 0.13 s.
- **The data files.** The server refused to start after each of 80 flipped bits, and with its journal missing or empty. With its folder deleted or replaced while it ran, it acknowledged no step. At a limit on file size it gave 507, and went on with nothing lost once that was lifted. A linked folder works, and still shuts out a second server. A journal that's cut in half after a *kill* loses its later steps, and the log mentions only a torn line.
- **Accounts.** Retries after a new login or a change of role, a dismissal during eight streams of publications, and names that resemble `boss`. A restart doesn't make a member an admin for having the name in `ADMIN_NAME`.
- **Lists, names and one more race.** Models whose names begin with one another's, 264 revisions of one, and paging while repairs are added and deleted. Parts named `password`, `action` or `finish`, and one part number for a part, a seal and a screw. `finish`, a correction and a deletion at once, 150 times.

### For the owner to decide
These add to the seven above. The worst come first.

8. **Should a member be able to change a password, or recover a lost one?** No route does either. A session lasts 30 days, after which a technician who has forgotten hers can't reach her open repairs, and nor can anyone else. If it leaks, her only remedy is to delete the account, and its repairs with it.
9. **Should an open repair say that its guide has been corrected?** I published the washer without the pump's gasket, started a repair of `pump`, and then published the right guide. The repair keeps its revision, as NOTES.md says, so its plan lists no GSK-7. Neither the repair nor its plan shows that there's a newer one.
10. **How should an admin find the engineer whom they want to dismiss?** `PUT /members/ann/role` gets 404, since it takes an id. Only ann's own join and login return that, and no route lists the members. So an admin who didn't keep it has to work it out from the server's log, while she can go on publishing.
11. **Should `/healthz` fail when nothing can be saved?** After I replaced the data folder under the running server, all 30 steps over nine seconds got 503, while `/healthz` still got 200 `ok`.
12. **Should I be able to report a new seal that I spoil in fitting it?** A second `fit_seal` of `pump-gasket` gets 409 `seal_not_disturbed`, so the repair counts one GSK-7 where two were used. Screws have `lose` for that.
13. **Is it acceptable that the search stops early on guides as small as these?** With at most three ways a part and three blockers a way, 37 of the 384 plans had `"is_best": false`. One had 60 parts and six targets, and others had 120 parts and three. One took 700 minutes, where the same guide in another order took 613. Each came within 0.1 s.

# Reviews

## 2027-01-08, at 5913c3a

**No bug found.** Everything below was tried on the built server, over HTTP.

### What I tried
- **Random repairs.** 1,377 guides of 2 to 8 parts, with circles, shared seals, tied minutes and trays of one compartment, against a separate model of the rules. It agreed on all 133,000 steps and 33,000 corrections, accepted or refused, and on the counts, compartments, replacements, tests and histories. All 206,000 plans led to a finished repair, respected the marks, and were as good as the best of every set of parts.
- **Other callers.** A stranger, another technician and the admin on each repair route; a dismissed engineer; someone else's cursor; and a new account with a deleted one's name.
- **Repeats and races.** One `idempotency-key` after a restart, after a correction, and with another body, repair or caller. Sixteen steps, corrections, publications or joins at once.
- **Restarts.** Ten kills during 4,895 keyed steps lost none and doubled none. A second server on the same data refuses to start, and so does one whose data file was cut in half after a clean stop.
- **Odd input.** Repeated, unknown and null fields, numbers at and past their limits, control characters, and bad paths and cursors.
- **The largest input.** Tangled guides of nearly 1 MiB get a plan within half a second. With 64-letter names, none of the first 13,600 steps of the longest plan took over 0.1 s. An account with 10,000 repairs and a million steps was deleted with no error.

### For the owner to decide
Each of these is deliberate or open to choice, but could hurt a user. The worst come first.

1. **Should one member be able to stop everyone's repairs?** With `STET_MEMORY=64M`, ann sent `leave_on` of `lid` 597,000 times to one repair, in three and a half minutes. Bob's next step got 507. Ann couldn't make room by deleting that repair either: `abandon` got 507, so `DELETE` got 409 `still_open`. Steps worked again once she deleted her account, and no route lets an admin do that for her.
2. **Should deleting an account always take the right password?** README.md says to send it, but for ten minutes after a login it isn't checked. `DELETE /me` got 204 with no password, and also with a wrong one. That deletes all of the member's repairs, open ones too.
3. **Should the only admin be able to leave?** boss's `DELETE /me` got 204, which left nobody to invite members or appoint engineers. A restart with the same `ADMIN_NAME` didn't bring boss back. One with a new name made a new admin, which the log suggests but README.md doesn't.
4. **Should a wrong `abandon` be final?** With the washer's lid off, one `abandon` left a plan with no steps, and taking it back got 409 `closed`. A new repair begins with everything on, so the technician has to report the work again to be led back.
5. **Is a correction that runs out of time at 404 steps acceptable?** On a tangled guide like test/run.stet's, with 50 deep targets, I took an outer part off and refitted it 200 times. A correction then got 422 `over_cpu` each time, as README.md warns, though the ticket for histories asked for 17,000 steps within a second. Another technician's step waited 0.8 s behind such attempts. Deleting a repair of 200,000 steps also got 422, and one of 977,000 got 507 with `STET_MEMORY=128M`.
6. **Should a plan ever ask to lift a mark, and one that it needn't?** This is NOTES.md's open question. With the target `heater` and `rear-panel` marked, the plan begins with `allow_off` of it. A search that's cut short can ask for more. Mark `a` (10 minutes) and `b` (1), and take these targets in order: `x`, behind either; 19 others, each behind either of two outer parts of its own; and `y`, behind `a`. The plan lifts both marks, where `a` would do. It has `"is_best": false`, but its text for `b` still says "The repair can't be finished with every marked part on. Allow b off."
7. **Does a new seal outlast the exchange of its part?** With the old pump off, `fit_seal` of `pump-gasket` and then `replace` of `pump` are both accepted, and no second GSK-7 is owed. That's right if the gasket sits on the machine, and wrong if it left with the old pump. A plan never asks for that order.

Two gaps that the owner has already accepted behave as NOTES.md says: an admin can't dismiss another, and a code outlives the admin who made it.

# Notes

## Rules that must always hold
These are in a technician's words. They speak of the steps that stand, which are those that I haven't taken back. Comments cite them by number, so `grep -rnw 'Rule 4' src` finds the claims on seals.

1. **Taking off.** I'm never told, or allowed, to take a part off while another part blocks it or a fastener holds it.
2. **Putting back.** I'm never told, or allowed, to put a part back over unfinished work.
3. **Fasteners.** By the time my repair is finished, every fastener that came out was counted back in or recorded as replaced.
4. **Seals.** Each seal that I disturb or spoil adds a new seal and its test, and I can't finish without both. Every new seal that I report fitting is counted.
5. **Trays.** A compartment of my tray holds one set of fasteners, and they stay there until I take them out. A correction never moves those that stay in the tray.
6. **Plans.** Whatever has happened so far, the plan leads from there to a finished repair.
7. **My own repair.** Nobody else sees or changes my repair, and its guide never changes under me.
8. **Final tests.** My plan never shows a test as passed while it still has me run that test.
9. **Accounts.** Apart from the admin that the server is started with, nobody gets an account without an admin's invitation, and one invitation admits one person at most. Nobody deletes my account without my password.
10. **History.** My history never loses or rewrites a step, and only records that one was taken back. Apart from its compartments, my repair is always exactly what its standing steps make it, and the rules allow each of those steps in its turn.
11. **Marks.** A mark on a part that's to be left on affects only my plan, which never loosens that part or takes it off while it's marked. Each mark that the plan asks me to lift is needed: with just its other lifts, there would be no way to finish.
12. **Closing.** Until it's deleted, a finished repair never changes, and an abandoned one changes only by taking back its `abandon`.

## Other rules
Plans and steps:
- A part with several ways in is covered along the way by which the work on it began, or the first in its guide if several were clear. That way stays open until the part is back and fastened, even if another has been opened since.
- Reassembly is planned in the reverse of the order in which work began.
- A set of fasteners gets the first empty compartment. When a tray is full, the next tray is used.
- A seized fastener that never came out may stay in a finished repair, whose counts still show it.
- A seal that several parts share is replaced before the first of them goes back. Taking a part off again breaks its new seal.
- A failed test is recorded only when the appliance is together, and stays in the plan until it passes. It's for the technician to add the part at fault as a target.
- In an open repair's plan, a test that has passed is `due` if one of the plan's steps runs it again, and one whose latest outcome is a failure is `failed`. `GET /repairs/:id` shows the outcomes so far, and so does a closed repair's plan.
- An `allow_off` of a part that the guide doesn't have gets 409 `not_left_on`, where a `leave_on` gets 400 `unknown_part`.
- An abandoned repair may be left apart, and keeps its counts and compartments.

Histories and corrections:
- A correction has no number, and can't itself be taken back.
- The compartment that a returning set last had is where it last really lay, even if a correction or a step that was since taken back put it there.
- A step's `place` in the history is the one that its reply gave, wherever the set is now.
- A repair that was saved before there were histories starts with an empty one, and its earlier work can't be taken back. Nor can an `abandon` from that time.

Invitations:
- A join's code is checked before its name and password, so a bad code gets the same reply whatever else was sent.
- An unused code outlasts a restart, and the account of the admin who made it. No route lists or withdraws one. Neither a restart nor deleting the account that it admitted brings a used one back.
- A code is shown once. A retry of `POST /invitations` under the same `idempotency-key` gets 409 `already_done`. A retry of a join that worked gets `bad_invitation`, so log in instead.

Sizes:
- Names have 1 to 64 lower-case letters, digits, hyphens or underscores.
- A guide may have 1 MiB, and 500 each of parts, seals and tests. A part may have 8 ways, 16 sets of up to 1,000 fasteners, and 1,000 minutes. A list of names may have 50, and instructions 2,000 bytes.
- A part number may have 64 bytes, a repair's `reference` 200, and a tray 1,000 compartments.
- A technician may keep 10,000 repairs.

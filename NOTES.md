# Notes

## Open questions about the spec
- **Should a run of wrong passwords still get 403?** The ticket says that a wrong one must. But after about ten in a row, `DELETE /me` gets 429 for a while, as a login does, and changes nothing. I kept that, since a stolen session could otherwise guess its way past rule 15.

## Rules that must always hold
These speak of the steps that stand, which are those that I haven't taken back.

1. I'm never told, or allowed, to take a part off while another part blocks it or a fastener holds it.
2. I'm never told, or allowed, to put a part back over unfinished work.
3. By the time my repair is finished, every fastener that came out was counted back in or recorded as replaced.
4. Each seal that I disturb adds a new seal and its test, and I can't finish without both.
5. A compartment of my tray holds one set of fasteners, and they stay there until I take them out.
6. Whatever has happened so far, the plan leads from there to a finished repair.
7. Nobody else sees or changes my repair, and its guide never changes under me.
8. My plan never shows a test as passed while it still has me run that test.
9. Apart from the admin that the server is started with, nobody gets an account without an admin's invitation, and one invitation admits one person at most.
10. Apart from its compartments, my repair is always exactly what its standing steps make it, and the rules allow each of those steps in its turn.
11. A correction never moves screws that stay in my tray, and never puts two sets in one compartment.
12. My history never loses or rewrites a step. It only marks one as taken back.
13. Marking a part to be left on, or lifting its mark, moves no screw and changes no target, seal or test outcome.
14. My plan never loosens a part or takes it off while it's marked. Each mark that it asks me to lift is needed: with just its other lifts, there would be no way to finish.
15. Nobody deletes my account without my password.
16. A finished repair never changes, and an abandoned one changes only by taking back its `abandon`. Either may still be deleted.
17. Every new seal that I report fitting is counted, and I can't finish while a spoiled one is owed.

## Other rules
- A part with several ways in is covered along the way by which the work on it began, or the first in its guide if several were clear. That way stays open until the part is back and fastened, even if another has been opened since.
- A target that nobody has touched yet is unfinished work. Nothing in front of it goes back on, unless it would still have a clear way in, or it's dropped as a target. So a door that came off needlessly may have to wait.
- No seal is reused. A fastener is, unless its guide says `single_use`.
- There's one maker. Every member may read its guides, an admin appoints the engineers, and a repair is seen only by its technician.
- A join's code is checked before its name and password, so a bad code gets the same reply whatever else was sent.
- A join that's refused for its name or password doesn't use up its code. A restart keeps a code, and neither that nor deleting the account brings a used one back.
- A code is shown once, and is never logged or saved. A retry of `POST /invitations` under the same `idempotency-key` gets 409 `already_done`. A retry of a join that worked gets `bad_invitation`, so log in instead.
- A code outlives the admin who made it, for the rest of its seven days. No route lists or withdraws a code.
- An admin can't dismiss another admin, so making someone an admin can't be undone through the API.
- A correction takes back all of its steps or changes nothing. It has no number, and can't itself be taken back.
- A set that a correction returns to the tray gets the compartment that it last had, if that's empty. That's where it last really lay, even if a correction or a step that was since taken back put it there.
- A step's `place` in the history is the one that its reply gave, wherever the set is now.
- A repair that was saved before there were histories starts with an empty one, and its earlier work can't be taken back. Nor can an `abandon` from that time.
- A history outlasts its repair's closing, and is deleted with the repair or the account.
- A plan lifts as few marks as it can, then drills out as few seized fasteners, and then takes the fewest `minutes`. So it goes a long way round before it drills, and drills before it lifts a mark.
- The search stops early if there are too many choices of way, as on a very tangled guide, or with some two dozen targets that each have two ways in. The plan is still safe and complete, but may drill or take more than it has to. Each mark that it lifts is still needed, but another choice of marks may be smaller. That's acceptable so long as it says so, by `"is_best": false`.
- A part that's marked again keeps its place in `left_on`, unless its mark was lifted in between. Marks stay when a part is replaced or the repair is closed.
- An `allow_off` of a part that the guide doesn't have gets 409 `not_left_on`, like that of any other that isn't marked.
- Reassembly is planned in the reverse of the order in which work began.
- A seized fastener that never came out may stay in a finished repair, whose counts still show it.
- A set of fasteners gets the first empty compartment. When a tray is full, the next tray is used.
- A seal that several parts share is replaced before the first of them goes back. It can be reported as spoiled until the last of them is back. Taking a part off again breaks its new seal.
- Final tests are recorded only when the appliance is together. Taking anything off again makes them all due again.
- In an open repair's plan, a test that has passed is `due` if one of the plan's steps runs it again, and one whose latest outcome is a failure is `failed`. `GET /repairs/:id` shows the outcomes so far, and so does a closed repair's plan.
- A failed test stays in the plan until it passes. It's for the technician to add the part at fault as a target.
- A closed repair takes no more steps. An abandoned one keeps its counts and compartments, and may be left apart.
- A repair follows the revision that was its model's latest when it began.
- A guide is refused if it uses a name that it doesn't define, gives two of a part's ways one name, or has a part that can never be reached.
- Names have 1 to 64 lower-case letters, digits, hyphens or underscores.
- A guide may have 1 MiB, and 500 each of parts, seals and tests. A part may have 8 ways, 16 sets of up to 1,000 fasteners, and 1,000 minutes. A list of names may have 50, and instructions 2,000 bytes.
- A part number may have 64 bytes, a repair's `reference` 200, and a tray 1,000 compartments.
- A technician may keep 10,000 repairs.

# Apart and Together Again

This is an HTTP service that guides a repair technician into an appliance and back out again.

The maker's engineers publish a *guide* for each model. It says which parts block which, what fastens each part, and which seals can't be reused. A technician starts a *repair* by naming the bad parts, which are its *targets*. The service then gives a *plan*: what to take off, which tray compartment each set of screws goes in, how it all goes back, and which replacements and final tests that takes.

The technician reports each *step* as it's done. The plan changes when a screw seizes, when another bad part turns up, or when a part is *marked* to be left on. The repair keeps a history of its steps, and one that was reported by mistake can be taken back by a *correction*.

## Run it

Build the server, and start it with a first admin:

    stet build
    ADMIN_NAME=boss ADMIN_PASSWORD='a long password' tmp/main

It listens on `HOST` (127.0.0.1) and `PORT` (8080), and keeps its data in the folder `DATA` (data).

## A first repair

This example replaces a washing machine's pump. Run it in another shell, from the project's top, against a server that has no data yet. It needs python3, and curl 7.82 or later. Below each block is what it prints.

**The admin publishes a guide, and invites Ann,** who joins as a technician.

```sh
api=127.0.0.1:8080
call() { curl -s -w '\n' "$@"; }
field() { python3 -c "import json, sys; print(json.load(sys.stdin)['$1'])"; }

token=$(call $api/login --json '{"name":"boss","password":"a long password"}' | field token)
boss="Authorization: Bearer $token"
call $api/guides -H "$boss" --json @examples/washer.json

code=$(call -X POST $api/invitations -H "$boss" | field code)
token=$(call $api/join --json '{"name":"ann","password":"another password","invitation":"'$code'"}' | field token)
ann="Authorization: Bearer $token"
```
```text
{"model":"wm-200","revision":1}
```

**Ann starts a repair, and reads the top of its plan,** which goes in by the rear panel. Here `plan` prints one field of each item in one of the plan's lists.

```sh
repair=$api/repairs/$(call $api/repairs -H "$ann" --json '{"model":"wm-200","targets":["pump"]}' | field id)
plan() {
  call $repair/plan -H "$ann" |
    python3 -c "import json, sys; [print(json.dumps(it['$2'])) for it in json.load(sys.stdin)['$1']]"
}

plan steps text | sed -n 1,4p
```
```text
"Read this before you loosen lid: Unplug the machine. Slide the lid back, then lift it.\nMove the screws (2 x T20-12) from lid to tray 1, compartment 1."
"Take off lid. Unplug the machine. Slide the lid back, then lift it."
"Move the screws (4 x T20-12) from rear-panel to tray 1, compartment 2."
"Take off rear-panel."
```

**She reports each step as she does it.** A step that can't be right is refused, with the reason.

```sh
report() { call $repair/steps -H "$ann" --json "$1"; }

report '{"action":"unfasten","part":"lid","fastener":"screws","count":2}'
report '{"action":"remove","part":"lid"}'
report '{"action":"remove","part":"pump"}'
```
```text
{"number":1,"status":"open","place":{"tray":1,"compartment":1}}
{"number":2,"status":"open"}
{"error":"blocked","message":"pump has no clear way in. rear-panel is still on."}
```

**She reports a seized screw,** and the plan now goes in by the front.

```sh
report '{"action":"seize","part":"rear-panel","fastener":"screws","count":1}'
plan steps text | sed -n 1,2p
```
```text
{"number":3,"status":"open"}
"Move the hinge-bolts (2 x M6-20) from door to tray 1, compartment 2."
"Take off door."
```

**That was a wrong tap, so she takes step 3 back.** No screws have to return to the tray, and the plan goes by the rear again.

```sh
call $repair/corrections -H "$ann" --json '{"take_back":[3],"reason":"Wrong tap"}'
plan steps text | sed -n 1p
```
```text
{"returned":[]}
"Move the screws (4 x T20-12) from rear-panel to tray 1, compartment 2."
```

**She sees which new parts she needs, and follows the plan to its end.** Each planned step has a `step` to send back. These take the pump off, replace it, put the washer together and pass its tests.

```sh
plan replacements part_number
plan steps step | while read -r step; do report "$step"; done | tail -2
```
```text
"PUMP-7"
"GSK-7"
"CLAMP-32"
{"number":19,"status":"open"}
{"number":20,"status":"finished"}
```

## Looking after a server

A server holds one maker's guides. Only invited people can join, so invite those you trust. An invited member can still fill the store, after which no technician can record a step (507).

**A password can't be changed or recovered,** not even by an admin. A member who forgets theirs loses their repairs when their session ends, and needs a new invitation and another name.

**Deleting an account takes its password,** and a missing or wrong one gets 403. After about ten wrong passwords in a row, `DELETE /me` gets 429 for a while and changes nothing, so that a stolen session can't keep guessing.

**Making someone an admin can't be undone** through the API. Setting an admin's role gets 403 `outranked`.

**If the last admin leaves,** or forgets their password, restart the server with a new `ADMIN_NAME` and an `ADMIN_PASSWORD`. That adds an admin, and keeps all the data. The name can't be a member's, or one that was given as `ADMIN_NAME` before.

## Routes

| Route | Who | What it does |
|-|-|-|
| `POST /invitations` | an admin | Returns a `code`, which admits one person within seven days |
| `POST /join` | anyone with a code | Takes it as `invitation`, with a `name` and a `password`, and logs in a new technician. A code that's missing, unknown, used or too old gets 403 `bad_invitation` |
| `POST /login` | anyone | Takes a `name` and a `password`, and returns an `id` and a bearer `token` |
| `POST /logout`, `DELETE /me` | a member | Ends the session, or deletes the account and its repairs. Deleting takes the `password` |
| `GET /members` | an admin | Lists the `members` in the order in which they joined, each with its `id`, `name` and `role` |
| `PUT /members/:id/role` | an admin | Sets the `role` of anyone but an admin to `technician`, `engineer` or `admin` |
| `POST /guides` | an engineer or admin | Publishes a model's next revision |
| `GET /guides`, `GET /guides/:model/:revision` | a member | Lists the guides, or shows one |
| `POST /repairs` | a member | Starts one, from a `model`, `targets`, and optionally a `tray_size` (12) and a `reference` |
| `GET /repairs` | a member | Lists their own, newest first |
| `GET /repairs/:id` | its technician | Shows the targets, the parts that are off, those that are marked (`left_on`, oldest mark first), and where each fastener is |
| `GET /repairs/:id/plan` | its technician | Gives the `steps` from here to the end, the `replacements` and the `tests` |
| `POST /repairs/:id/steps` | its technician | Records a step, and returns its `number`, and its tray `place` if it has one |
| `GET /repairs/:id/history` | its technician | Lists the `steps` of an open or closed repair, oldest first. Each has its `number`, the `step`, any `place`, and `at`. One that was taken back also has `taken_back`, with an `at` and a `reason` |
| `POST /repairs/:id/corrections` | its technician | Takes back the 1 to 50 steps in `take_back`, for a `reason` of 1 to 200 bytes. `returned` lists the `part`, `fastener` and `place` of each set that's back in the tray |
| `DELETE /repairs/:id` | its technician | Deletes a repair that's finished or abandoned |
| `GET /healthz` | anyone | Says that the server is up |

A list takes `?limit=`, and `?from=` with the last page's `next`. A step that breaks a rule gets 409, with an `error` code and a `message`. Send an `idempotency-key` header with each step, so that a retry within a day isn't counted twice.

## Guides, plans and steps

**A guide** is like [examples/washer.json](examples/washer.json). A part can be reached when all of any one of its `ways`' `blocked_by` are off, and one that leaves out `ways` is on the outside. Taking it off disturbs its `seals`, which are never reused, and replacing it calls for its `tests`. Its `fasteners` are reused unless they're `single_use`. The plan gives its `instructions` before it loosens the part, and again when it takes it off. A guide gets 400 `flawed_guide` if it uses a name that it doesn't define, gives two of a part's ways one name, or has a part that can never be reached.

**A plan** lifts as few marks as it can, then drills out as few seized fasteners, and then takes the fewest `minutes`. So it goes a long way round before it drills, and drills before it lifts a mark. Its search stops early if there are too many choices of way, as on a very tangled guide, or with some two dozen targets that each have two ways in. The plan then says `"is_best": false`. It's still safe and complete, but it may drill more, take longer or lift more marks than another plan would.

**A step** needn't be the plan's next, as long as the rules allow it. Each planned step has `text` to read, and a `step` to send back once it's done.

| `action` | Other fields | Meaning |
|-|-|-|
| `add_target`, `drop_target` | `part` | It turns out to be bad, or good after all |
| `leave_on`, `allow_off` | `part` | Marks it for the plan to leave on, or lifts its mark (409 `not_left_on` if it has none) |
| `unfasten` | `part`, `fastener`, `count` | They go to the tray, or to the bin if they're single-use |
| `seize`, `free`, `drill_out` | the same | They won't turn, they turn again, or they're destroyed |
| `lose` | the same | Some from the tray are lost or damaged |
| `fasten`, `fasten_new` | the same | They're counted back in, or replaced |
| `remove`, `replace`, `refit` | `part` | It comes off, is exchanged for a new one, or goes on |
| `fit_seal` | `seal` | A new seal replaces a disturbed one |
| `spoil_seal` | `seal` | A new seal is damaged, or left with an old part, so it's owed again. `replace` alone leaves it new. It gets 409 `no_new_seal` if it's already owed, or no part that has it is off |
| `pass_test`, `fail_test` | `test` | The outcome of a final test |
| `finish`, `abandon` | | Closes the repair |

**A marked part** isn't loosened or taken off by the plan, which goes another way even if that takes longer or means drilling. Whatever has come off it still goes back. You may still report work on it, and its mark then stays. If a mark or a new target leaves no way to a target, that step is still accepted, and the plan begins with an `allow_off` for each marked part that it has to take off. None of those could be left out, even if `is_best` is false.

## Corrections and long histories

**A correction** makes the repair what it would be had only the other steps, which *stand*, been reported. Only its compartments may differ. Sets that stay in the tray don't move, and one that returns gets the compartment that it last had, or else the first empty one. Taking back an `abandon` opens the repair again, and its numbering carries on. A correction that's refused changes nothing, and gets 409 with the first of these that applies:

| `error` | Meaning |
|-|-|
| `closed` | The repair is finished, or it's abandoned and `take_back` lacks the `abandon` that stands |
| `unknown_step` | A number isn't in the history |
| `already_taken_back` | A step doesn't stand |
| `step_depends` | A step that still stands would have been refused. `number` is the first, and `message` says why |

**A history has no limit on its length,** but a write that needs over a second gets 422 `over_cpu` and changes nothing. A deletion removes the whole history, and a correction replays it, which takes about 70 ms for the 17,050 steps of the longest plan. These sizes were measured on one machine, and are smaller on a slower one:

| Write | Worked at | Ran out of time at |
|-|-|-|
| Deleting a repair | 125,000 steps | 150,000 steps |
| A correction, on a guide of ten parts | 800,000 steps | 1,000,000 steps |
| A correction, on a tangled guide of nearly 1 MiB, where parts were refitted while 50 targets waited deep inside | 100 refits | 200 refits |
| A correction, where a seal was spoiled over and over while 500 parts of 50 seals each were off | 6,000 spoiled seals | 8,250 spoiled seals |

A step replays more slowly on a larger guide. At the longest plan's rate, a correction would run out of time at about 250,000 steps. A repair that's too long to delete still goes when its account is deleted.

## What's proved, and what's tested

A proof covers every input, where a test covers only those that it tries. `stet prove` checks the proofs, and `stet test --scripts` runs the tests.

### What a technician can rely on

These are proved on any guide, of the steps that you've reported and haven't taken back:
- You can't take a part off while another blocks it or a fastener holds it, or put one back over unfinished work.
- You can't finish until every part is on, every fastener that came out is counted back in or replaced, every disturbed seal is new, and every final test has passed.
- Two sets of fasteners never share a compartment, and a set keeps its own for as long as any of it is in the tray.
- A correction leaves your repair as the remaining steps would have made it, apart from its compartments.
- No route reads or changes your repair for anyone else, and its guide never changes.

Each plan is rehearsed under the same rules before you see it. It's only tested that there's always a plan, that it's the best one, and that the server saves and shows just what you reported. The rest of this page says exactly what's proved, and where that stops.

### What's proved of steps and plans

These hold for any guide, and any sequence of steps that stand. A refused step changes nothing.

Parts and targets:
- A part counts as off, or as back on, only by a step that reports that of that part.
- A part comes off only when one of its ways in is clear, and as many of its fasteners are out as the guide lists. In an open repair, such a part is never refused.
- While a part is off or lacks a fastener, the way by which it was reached stays clear. A part doesn't go back while it's a target or has a broken seal.
- Nothing goes back in front of a target, touched or not and however deep, unless the target or a part in between would still have a clear way in.
- A target leaves the list only when it's dropped, or replaced while it's off. Replacing a part adds its tests.

Fasteners and trays:
- A step moves just the number of fasteners that it reports, of just the set that it names. One that the guide calls single-use is never counted back. In a finished repair, every part is on, and every removed fastener was counted back in or replaced.
- A set of fasteners has a compartment exactly while some of it is in the tray. It keeps that compartment and shares it with no other set. A step that puts some in or takes some out names that compartment.

Seals and final tests:
- Taking a part off adds each of its seals and their tests. A seal is owed until a new one is reported, and a test is never dropped.
- A seal that's owed can be reported as fitted. Each one that's fitted is counted once, and no other step changes a count of seals. In an open repair, a seal can be spoiled exactly when it isn't owed and a part that has it is off, and it's then owed again, with its test.
- A test passes only when that's reported with the appliance together. Taking out a part or a fastener makes every test due again, and a reported failure undoes a pass. A finished repair owes no part or seal, and has passed all of its tests.
- A plan never shows a test as passed if one of its steps runs that test.

Marks:
- In an open repair, any of the guide's parts can be marked, and any mark lifted. A marked part is listed once, after those marked before it. Those two steps change nothing but the marks, and no other step changes a mark.
- A plan never loosens a marked part or takes it off, unless one of its earlier steps lifts that mark. That each mark it lifts is needed is only tested.

### What's proved of a correction

These hold given the repair's history, and how it was before step 1.
- It gets `closed` exactly when the repair is finished, or is abandoned and keeps its `abandon`.
- Otherwise it's allowed exactly when the steps to take back all stand and the rules allow each of the remaining steps in its turn. One that's refused leaves the repair unchanged.
- If it gets `step_depends`, that names the first remaining step that the rules would refuse.
- Apart from its compartments, the corrected repair is exactly what the remaining steps make it.
- It never moves a set that stays in the tray. Afterward, each set in the tray has a compartment to itself, and no other set has one.

### What's proved of the stored data

These trust the library's sign-in and store.
- A join succeeds only by using up an invitation, and no other route signs anyone up with a password. An invitation can be used once, at any time until it's seven days old.
- No route but `DELETE /me` deletes an account, and the library is never told to spare a new session its password. That a missing or wrong password is refused is only tested.
- No route changes a published guide, or saves one that uses a name it doesn't define or has a part that can't be reached.
- A repair begins on its model's latest guide, and keeps that model and revision. Its targets, ways in and counts are always that guide's.
- A finished repair is never edited, and an abandoned one only by a change that takes back its `abandon`.
- No route deletes a step while its repair exists, or edits one except to record that it was taken back, once.
- No route reads or changes a repair or its history for anyone but its technician.
- No reply or refusal from the six routes under `/repairs/:id` gives anything away about anyone else's repairs or histories. One case is only tested: that `GET /repairs/:id/history` gives nothing away about other histories.

### Where the proofs stop

- They don't promise that a request succeeds. A step or a correction that the rules allow can still fail, if the store is full (507), time runs out (422, at the sizes above) or the code panics (500).
- They're about the repair and the plan as the server holds them. That a new repair gets the targets that were sent, and that the replies show the real targets, marks, parts, counts, compartments and planned steps, is only tested.
- That guides are sound and that repairs follow them is proved from an empty store, and isn't checked as the server runs.
- They don't show that a route saves and numbers each step that it accepts, and nothing else, or that a correction is given the right history and records the right steps as taken back. That's only tested, and so is that a repair still matches its standing steps as more are reported after a correction.
- They don't show that a join looks up the code that was sent, at the right time, or that a join which fails leaves no account and keeps its code. That's only tested.
- The proof that replies give nothing away trusts each route to pass on its real caller, and says nothing of how long a reply takes.

### What's checked on every call

Each plan is rehearsed to a finished repair, under the rules above, before it's offered. The store checks that only an engineer or an admin saves a guide, that only an admin makes an invitation and nobody extends one, and that a technician stays within their quota.

### What's only tested

Tests, and no proofs, show these things:
- That there's always a plan, and that it lifts the fewest marks, then drills least, and is then the quickest. It's compared with trying every set of parts, on six-part guides that are untouched, half open or have seized screws or marks.
- That each mark that a plan lifts is needed, even when its search is cut short, and that a mark which was lifted leaves the plan as it was.
- That every step that the rules allow is accepted, and that a plan lists the right replacements and tests. Random repairs are compared with a separate model that was written from the spec.
- Which compartment a returning set gets, which error comes first, and that taking back an `abandon` leaves the repair open. Random corrections are compared with that model, which is given only the steps that stand.
- That only a closed repair can be deleted by itself, that a history is deleted with its repair or account, and that a repair which was saved without one, or without marks, goes on working.
- That a guide with no flaw is accepted, that only an admin can set a role or list the members, and that the list is right.
- That the list of repairs gives nothing away about anyone else's.
- That a refused code gives away no name, and that no code is logged or saved.
- That the plan gives a part's instructions before any work on it.
- That the HTTP replies and the plan's wording are right, and that nothing is lost or done twice through crashes, retries, or simultaneous steps, corrections or joins.

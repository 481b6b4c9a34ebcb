# Voice Notes Carried by Hand

Beekeeping groups in Uganda record advice as voice notes, but many live in villages with no
connection, and can only get files from a visiting field officer. This HTTP service chooses the
notes that an officer carries on their phone, and tracks which groups have received them.

An officer declares a route and the phone's free space, and the service fills that space in three
stages:
1. Each neglected group on the route gets one note, longest wait first. A group is neglected if it
   has had no delivery for 30 days, or none ever.
2. Each waiting request for advice gets a note on its topic, with the groups taking turns.
3. The rest of the space goes to the notes that the most groups can use per byte.

The notes on the phone are the trip's *load*. A *visit* is the trip's call on one group, with a date
and the notes that are assigned to that group. Afterwards the officer hands in a *receipt* for each
note that a group got. A note without one can go out again once the trip closes.

SPEC.md is the owner's brief, NOTES.md has the finer rules, and AGENTS.md is a guide to the code.

## Running one trip

Build the server, and start it with a name and a password for its first coordinator.

    stet build
    COORDINATOR_NAME=grace COORDINATOR_PASSWORD='a long password' tmp/main

It listens on 127.0.0.1:8080 and saves to data/. Set `HOST`, `PORT` or `DATA` to change those.

Then paste this into another terminal. It needs curl 7.82 or later, and a server with no data yet.

```sh
url=127.0.0.1:${PORT:-8080}
year=$(($(date +%Y) + 1))
field() { sed -E "s/.*\"$1\":\"([^\"]*)\".*/\1/"; }
api() {
  route=$1; shift
  curl -sS --fail-with-body -w '\n' "$url$route" -H "Authorization: Bearer $token" "$@"
}

# The coordinator lists a village, a group and an officer.
token=$(curl -sS $url/login --json '{"name":"grace","password":"a long password"}' | field token)
village=$(api /villages --json '{"name":"Kasana, Luwero"}' | field id)
group=$(api /groups --json \
  '{"name":"Twezimbe","village":"'$village'","languages":["lug"]}' | field id)
api /officers --json '{"name":"okello","password":"another long one"}'

# The officer enters a request for the group, and uploads a note on its topic.
# A few words stand in for the audio. To send a file, write --data-binary @advice.amr.
token=$(curl -sS $url/login --json '{"name":"okello","password":"another long one"}' | field token)
request=$(api /groups/$group/requests --json '{"topic":"harvest"}' | field id)
note=$(api "/notes?language=lug&topic=harvest&useful_from=$year-03-01&useful_until=$year-04-30" \
  -H 'Content-Type: audio/amr' --data-binary 'Take only capped combs.' | field id)

# He plans a trip, reads its manifest, and downloads the note.
trip=$(api /trips --json \
  '{"free_bytes":200000000,"route":[{"village":"'$village'","date":"'$year'-03-05"}]}' | field id)
api /trips/$trip/manifest
api /notes/$note/audio
api /requests/$request | field status

# Rain puts the visit off by a day. He then hands in the receipt, and closes the trip.
api /trips/$trip/stops/0 -X PATCH --json '{"date":"'$year'-03-06"}'
api /trips/$trip/receipts --json '{"receipts":[{"group":"'$group'","note":"'$note'"}]}'
api /trips/$trip/close -X POST
api /groups/$group/receipts
api /requests/$request | field status
```

The request's status is `on_the_way` once the trip is planned, and `answered` at the end. The
receipt is dated today, because a delivery is never dated in the future.

## Routes

Every officer may read everything. A coordinator is an officer too, and may withdraw anyone's note,
settle or close anyone's trip, move its stops, and cancel anyone's request.

| Write | Who may call it | What it does |
|-|-|-|
| `POST /login` | anyone | It takes `name` and `password`, and returns a bearer `token`. |
| `POST /logout` | any officer | It ends the session. |
| `PUT /me/password` | any officer | It changes the caller's `old_password` to `password`. |
| `POST /officers` | a coordinator | It adds an officer with a `name` and a `password`. |
| `PUT /officers/:id/password` | a coordinator | It resets the account's `password`. |
| `PUT /officers/:id/access` | a coordinator | It sets whether the account `is_enabled`. |
| `POST /villages` | a coordinator | It lists a village by its `name`. |
| `POST /groups`, `PATCH /groups/:id` | a coordinator | They set a group's `name`, `village`, `languages` and `is_active`. New trips leave out a group that isn't active. |
| `POST /notes` | any officer | It uploads a note. |
| `DELETE /notes/:id` | its uploader | It withdraws the note, and deletes its audio. |
| `POST /trips` | any officer | It plans a trip from `free_bytes` and a `route`, whose stops each have a `village` and a `date`. |
| `PATCH /trips/:id/stops/:position` | its officer | It moves a stop to another `date`. |
| `POST /trips/:id/receipts` | its officer | It saves `receipts`, which each have a `group` and a `note`. |
| `POST /trips/:id/close` | its officer | It closes the trip, and frees the notes that have no receipt. |
| `POST /groups/:id/requests` | any officer | It enters the group's request for advice on a `topic`. |
| `DELETE /requests/:id` | whoever entered it | It cancels the request. |

| Read with `GET` | What it shows |
|-|-|
| `/officers`, `/villages`, `/groups`, `/groups/:id` | These show who and what is listed. A group has `last_served` and `is_neglected`. |
| `/notes?language=&topic=`, `/notes/:id`, `/notes/:id/audio` | These show the notes, and send their audio. |
| `/trips`, `/trips?only_open=true`, `/trips/:id` | These show each trip's route, and the space that it uses. |
| `/trips/:id/manifest` | This shows what to copy to the phone, and who gets what. |
| `/requests?group=&status=&needs_recording=`, `/requests/:id` | These show the requests, oldest first. |
| `/groups/:id/receipts`, `/notes/:id/receipts` | These show what was delivered. |
| `/healthz` | This shows that the server is up, and needs no token. It doesn't check that data can be saved. |

Languages are three-letter ISO 639-3 codes, such as `lug`, `ach` and `teo`, and dates are days in
Uganda. A list returns `items` and `next`. Pass `next` as `from` for the following page, and `limit`
for up to 200 items.

An unknown name in a JSON body gets 400 `unknown_name`. An unknown name in a query is ignored, so a
misspelled `recorded_by` goes unnoticed.

## Uploads and downloads

An upload's body is the audio. Its query has `language`, `topic`, `useful_from` and `useful_until`.
It may also have `recorded_by`, the id of a group that then isn't sent its own note. A recording
that's already here gets 409 `duplicate`, with that note's `id`.

A download that was cut resumes only with `If-Range`. Send the first reply's `ETag` in that header,
along with your `Range`, or you get the whole recording again.

A download is named by its note's id and the extension below. Any other type has the bare id.

| Media type | Extension |
|-|-|
| `audio/amr`, `audio/aac`, `audio/ogg`, `audio/opus` | `.amr`, `.aac`, `.ogg`, `.opus` respectively |
| `audio/mpeg` | `.mp3` |
| `audio/mp4`, `audio/x-m4a` | `.m4a` |
| `audio/wav`, `audio/x-wav` | `.wav` |
| `audio/3gpp`, `video/3gpp` | `.3gp` |
| `video/mp4` | `.mp4` |

## Trips, stops and receipts

An officer has one open trip at a time. Its manifest has the `load` to copy, and each visit's
`pending`, `delivered` and `missed` notes. A visit also lists the `requests` that were waiting when
the trip was planned, each with the visit's `notes` on its `topic`.

A stop's position counts from 0 in the `route`, and it can't move to before the day on which the
trip was planned. The visits in its village take the date of the earliest stop there, and keep their
notes. A move on a closed trip gets 409 `trip_closed`.

A move that would put a visit after a pending note's last useful day gets 409 `note_too_late`. That
reply's `note` is the first to expire of those pending in that village, or the older on a tie, and
`latest_date` is its last useful day.

Receipts can be sent again, or after the trip has closed. A delivery takes the date that its visit
has when the receipt first comes, or that day's date if it's earlier.

## Requests for advice

A group may have three requests waiting or on the way. Repeating the topic of one gets 409
`duplicate`, and a fourth gets 409 `too_many_requests`. Cancelling an answered request gets 409
`answered`.

A request's `status` is the first of these that applies. Only trips that were planned after it was
entered count.
- It's `cancelled` once someone has cancelled it.
- It's `answered` if a trip has a receipt for its group and a note on its topic.
- It's `on_the_way` if an open trip has assigned its group such a note, which isn't withdrawn.
- Otherwise it's `waiting`. It then also has `needs_recording`, if its group is active and a visit
  today could bring it no note on the topic.

## Topics

Topics are shown as they were typed. In the search, in requests and in new trips, two topics match
if they differ only in these ways:
- Their case differs, or an accented letter is typed as one character in one and two in the other.
- One has zero-width spaces (U+200B).
- They use different apostrophes, among `'`, `‘` (U+2018), `’` (U+2019) and `ʼ` (U+02BC).
- A run of whitespace, which may include no-break spaces, has another length or kind.
- One has spaces at the start, or spaces and full stops at the end.

So `Wax  moth.` matches `wax moth`, but `waxmoth`, `wax moths` and `wax. moth` don't. A trip that
was planned before this rule keeps the notes that it had for each request, and a group's requests
from then all stay, even if they now match each other.

## Retries

On a poor connection, send each write with an `Idempotency-Key` header of its own. For 90 days, a
retry with that key gets the first reply and isn't done again, even after a restart or a new
sign-in. After that it counts as a new write. If the same officer sends a different write with that
key, it gets 409 `key_reused`.

There are three exceptions:
- Replies to writes that have a password aren't kept. So their retries get 409 `already_done`, or
  403 if the `old_password` is no longer right.
- Signing in and out ignore the key.
- A key that was saved by a build from before the 90-day limit still lasts a day.

## Limits

A recording may have 50 MB, and an officer may keep 20 GB of audio. The service holds up to 5,000
notes that haven't expired. A group may have 50 languages, a route may have 200 stops and 100
groups, and a batch may have 5,000 receipts.

Past trips, receipts and requests stay in memory. So allow about 100 bytes each time a note is
assigned to a group, twice that if the group asked for its topic, and 250 for each receipt. A retry
key takes about 500 bytes and the size of its reply, for its 90 days.

## Replacing a coordinator

1. Restart the server with the successor's name in `COORDINATOR_NAME`. Use a name that has no
   account yet, with a password in `COORDINATOR_PASSWORD`, or that of another enabled coordinator.
2. Sign in as the successor, and find the old coordinator's `id` in `GET /officers`.
3. Send `{"is_enabled":false}` to `PUT /officers/:id/access`. Their tokens and password stop working.

Only the coordinator named at the latest start can disable, enable or reset another coordinator.
Anyone else gets 403, as does a coordinator who tries it on themselves. Naming an existing account
never enables it, resets its password or makes an officer a coordinator.

## What's proved, and what's tested

A proof covers every input, and a test covers only those that it tries. `stet prove --thorough`
checks the proofs, and `stet test --thorough --scripts` runs the tests.

### The brief's promises

| SPEC.md promises | What checks it |
|-|-|
| A load never exceeds the phone's space. | This is proved, by the claims on `Load` and `plan_trip`, and the rule that a note's size is that of its audio. |
| A note for several villages is carried once. | This is proved, since a `Load` keeps its notes by id. That one recording is never two notes is checked on every change, and tested. |
| Notes go only where they're understood and will arrive in time. | This is proved, by `assigns_only_eligible` when a trip is planned, and by `nothing_is_late` when its stops move. |
| Without a receipt, a note is eligible again when the trip closes. | This is proved, by `closing_frees_notes` and the claims on `close_trip`. |
| Neglected groups get a first turn. | This is proved, by `gives_first_turns`. That a turn is just one note, and the group's best, is only tested. |
| The load goes by how many groups can use each note per byte. | This is proved of `pack`, for the space that turns and requests leave. That it's given each group just once, and how it breaks ties, are only tested. |
| Receipts settle what was delivered. | That they're saved and never lost is proved, by the claims on `settle` and by `receipt_rules`. What the manifest shows of them is only tested. |

The load is chosen greedily, so it isn't always the best that could fit.

The sections below give the details, and src/promises.stet has the exact terms. A note is *eligible*
for a group if the group is active, understands the note and didn't record it, the note isn't
withdrawn, the route reaches the group's village by the note's last useful day, and the group has no
receipt for it and no open trip is bringing it.

### Proved of every change to the saved data

- A trip's load has each note once, and their audio fits in the trip's free space. Each of them is
  assigned to some group.
- A group is assigned only notes that are on that trip's phone, and that were eligible for it when
  the trip was planned. No two open trips are bringing a group the same note.
- A new trip assigns each group every eligible note, except those too large for the space left.
- Once a trip closes, only a receipt keeps one of its notes from going to that group again. So the
  next trip takes it, if it's otherwise eligible and there's room.
- Until a neglected group has a note, or none for it fits, every note loaded is for that group or
  one ahead of it. A group is ahead if its receipts show a longer wait, and a tie goes to the lower
  id. That this is the group listed first is only tested.
- A receipt is never changed or removed, and is for a note that its trip had for that group. It
  takes the date that its visit had when it was handed in, or that day's date if that's earlier.
- A trip changes only while it's open, by closing or in its stops' dates. Its load and its visits'
  notes never change.
- A visit's date is always that of its trip's earliest stop in its village.
- However stops are moved, no pending note is due after its last useful day, and no receipt is dated
  after that day. These are the recorded dates: a note that was really handed over too late is still
  recorded as in time.
- Only a trip's officer or a coordinator can close it, move its stops or hand in its receipts. Only
  a note's uploader or a coordinator can withdraw it.
- A visit counts toward just the requests that its group had waiting or on the way when the trip was
  planned. It records which were waiting, and which of its notes are on each one's topic.
- A request becomes answered just when a visit that counts toward it gets a receipt for a note on
  its topic, unless it was cancelled first. An answered or cancelled request never changes.
- A group has at most three requests waiting or on the way, and a new one's topic matches none of
  theirs. Only whoever entered one or a coordinator can cancel it.

### Proved of the functions behind the routes

These are the functions that plan, settle and close a trip, move a stop, and cancel and describe a
request.
- An officer with no open trip isn't refused a route of listed villages and dates that haven't
  passed, except with `too_many_groups`. That this takes over 100 groups is only tested.
- A trip is saved with the route and the free space that the planner was given. Each visit is in the
  village where its group then was.
- After the first turns, while a waiting request has nothing in the load and an eligible note for it
  fits, each note that's loaded is for such a request.
- After the requests, the packer never loads a note while one with more groups per byte is still
  left and fits.
- A trip's officer or a coordinator can always close it, and can always hand in receipts for its
  assigned notes. Every receipt in such a batch is saved, and no other.
- A move succeeds just when the trip's officer or a coordinator makes it, the trip is open and has
  that stop, the date isn't before the trip was planned, and no note that's pending there would be
  late. That stop then has the date, and no other stop changes. No visit is added, and no receipt or
  request is touched. A move that's refused changes nothing.
- When a refusal names a note, it's the first to expire of those pending in that village, and the
  date is its last useful day. A tie goes to the lower id. That this is the older note is only tested.
- A request that's neither answered nor cancelled is on the way just while an open trip has a note
  for it that isn't withdrawn. So it waits again once those trips close.
- Whoever entered a request, or a coordinator, can always cancel it unless it's answered.
- The check for `needs_recording` is true just when the group is active and no note on the topic
  would be eligible for it that day. That replies use it, with the current notes and just for a
  waiting request, is only tested.

### Where the proofs stop

The proofs stop at the saved data. They don't cover reading an HTTP call, signing in or writing a
reply, or a call that panics or reaches a limit on time, memory or disk. They trust the store to
keep what it's given. The named rules in src/state/ are also checked on every change.

The proofs take two topics to match if `topics.key` says so, and that function is only tested. The
proof that a new request repeats no topic trusts `State.count_open_requests`, which is only tested
too.

These rules hold in a new store and are kept by every change, but data that's already there isn't
checked for them:
- Assigned notes are on the phone.
- No two open trips are bringing a group the same note, so closing one frees it.
- A visit has the date of its village's earliest stop.
- No pending note or receipt is dated after the note's last useful day.

### Only tested

An officer has one open trip, a recording is one note, and a village's name is its own. The store's
unique indexes check those three on every change, and tests try them. Tests alone check the rest:
- The loads of both the packer and the whole server are those that slow models choose. That covers
  the order among requests, and that each first turn and each request gets its best note.
- Answered and cancelled requests don't slow a plan down, and nor do expired and withdrawn notes. A
  plan does look at the withdrawn notes that an open trip has for an unanswered request.
- Uploads and new requests are refused when they should be, and a refused move gets the right error.
- Topics match as described above, and the search agrees with requests and trips about that.
- A keyed write isn't done again for 90 days, on each route but signing in and out.
- Signing in works, and so do the other permissions, such as who can disable, enable or reset whom.
- Replies show what they should, including the manifest, the list of requests and a group's
  `is_neglected`. Downloads are named, and resume, as described above.
- The data in src/old_data, which an earlier build saved, opens and follows today's rules.
- Officers can plan, ask, cancel, move stops, hand in receipts and close trips at the same time.
- The server survives crashes and disk faults.
- The built server runs the example above, and works at its limits. The 20 GB quota isn't tried.

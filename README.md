# Voice Notes Carried by Hand

An HTTP service that packs beekeepers' voice notes onto visiting field officers' phones, and tracks
their delivery to villages with no connection.

An officer declares a route and their free space. Each neglected group on the route (one with no
delivery for 30 days, or none ever) first gets one note, longest wait first. The rest of the space
goes to the notes that the most groups can use per byte. Receipts settle what was delivered, and
anything without one can go out again once the trip closes. NOTES.md has the open questions.

## Running it

    stet build
    COORDINATOR_NAME=grace COORDINATOR_PASSWORD='a long password' tmp/main

It listens on 127.0.0.1:8080 and saves to data/. Set HOST, PORT or DATA to change those. This is one
whole trip, with any recording as advice.amr:

```sh
url=127.0.0.1:8080
field() { sed -E "s/.*\"$1\":\"([^\"]*)\".*/\1/"; }
api() { route=$1; shift; curl -s "$url$route" -H "Authorization: Bearer $token" "$@"; }

# The coordinator lists a village, a group and an officer.
token=$(curl -s $url/login --json '{"name":"grace","password":"a long password"}' | field token)
village=$(api /villages --json '{"name":"Kasana, Luwero"}' | field id)
group=$(api /groups --json '{"name":"Twezimbe","village":"'$village'","languages":["lug"]}' | field id)
api /officers --json '{"name":"okello","password":"another long one"}'

# The officer uploads a note, plans a trip and loads the phone.
token=$(curl -s $url/login --json '{"name":"okello","password":"another long one"}' | field token)
note=$(api '/notes?language=lug&topic=harvest&useful_from=2030-03-01&useful_until=2030-04-30' \
  -H 'Content-Type: audio/amr' --data-binary @advice.amr | field id)
trip=$(api /trips --json \
  '{"free_bytes":200000000,"route":[{"village":"'$village'","date":"2030-03-05"}]}' | field id)
api /trips/$trip/manifest
api /notes/$note/audio -o copy.amr

# Back from the trip.
api /trips/$trip/receipts --json '{"receipts":[{"group":"'$group'","note":"'$note'"}]}'
api /trips/$trip/close -X POST
api /groups/$group/receipts
```

## Routes

Every officer may read everything. A coordinator is an officer too, and may withdraw anyone's note,
and settle or close anyone's trip.

| Write | Who | What it takes, or does |
|-|-|-|
| `POST /login` | anyone | `name`, `password`. It returns a bearer `token` |
| `POST /logout` | any officer | Ends the session |
| `PUT /me/password` | any officer | `old_password`, `password` |
| `POST /officers` | coordinator | `name`, `password` |
| `PUT /officers/:id/password` | coordinator | `password` |
| `PUT /officers/:id/access` | coordinator | `is_enabled` |
| `POST /villages` | coordinator | `name` |
| `POST /groups`, `PATCH /groups/:id` | coordinator | `name`, `village`, `languages`, and `is_active`, which if false leaves the group out of new trips |
| `POST /notes` | any officer | The body is the audio. The query has `language`, `topic`, `useful_from`, `useful_until`, and optionally `recorded_by`, a group that then isn't sent its own note. A recording that's already here gets 409, with its `id` |
| `DELETE /notes/:id` | its uploader | Withdraws the note, and deletes its audio |
| `POST /trips` | any officer | `free_bytes`, and a `route` of `village` and `date`. An officer has one open trip at a time |
| `POST /trips/:id/receipts` | its officer | `receipts` of `group` and `note`. They can be sent again, or after the trip has closed |
| `POST /trips/:id/close` | its officer | Frees the notes that have no receipt |

| Read with `GET` | What it shows |
|-|-|
| `/officers`, `/villages`, `/groups`, `/groups/:id` | Who and what is listed. A group has `last_served` and `is_neglected` |
| `/notes?language=&topic=`, `/notes/:id`, `/notes/:id/audio` | The notes, and their audio |
| `/trips`, `/trips?only_open=true`, `/trips/:id` | Each trip's route, and the space that it uses |
| `/trips/:id/manifest` | The `load` to copy, and each group's `pending`, `delivered` and `missed` notes |
| `/groups/:id/receipts`, `/notes/:id/receipts` | What was delivered |
| `/healthz` | That the server is up. It needs no token |

Languages are three-letter ISO 639-3 codes, such as `lug`, `ach` and `teo`, and dates are days in
Uganda. A list returns `items` and `next`. Pass `next` as `from` for the following page, and `limit`
for up to 200 items. On a poor connection, send a write with an `Idempotency-Key` header, so that a
retry isn't done twice.

The limits are 50 MB a recording, 20 GB of audio an officer, 5,000 notes that haven't expired, 50
languages a group, 200 stops and 100 groups a route, and 5,000 receipts a request.

## What's proved, and what's tested

Proved:
- A trip's load lists each note once, and their stored sizes add up to no more than the free space.
- A group is assigned only notes that are in one of its languages, and haven't expired by the date
  that the route gives for its village.
- Of the notes and groups that the packer is given, it assigns only notes that it loaded, loads none
  for nobody, gives each to every group that can use it, and leaves a usable one behind only if
  there's no room left.
- Until each neglected group has a note, or nothing for it fits, the packer loads only notes that a
  neglected group can use. It never takes those back.
- No route changes or removes a receipt, or saves one for a note that its trip didn't have for that
  group. The only change to a planned trip is that it closes.
- Only a trip's officer or a coordinator can close it, or hand in its receipts.

Only tested:
- Exactly who can use a note, the order by groups per byte, who counts as neglected and the order of
  their turns. These are compared with a slow model.
- That a note is held by a receipt or an open trip, and is otherwise eligible again. This is
  compared with a model too, and tried with officers who plan at the same time.
- Finding all the current notes and the groups on a route, how long each has waited, and that a
  group isn't sent its own note.
- Signing in, the other permissions, duplicate uploads, what replies show, surviving crashes and
  disk faults, and the built server at its limits, apart from the 20 GB quota, which isn't tried.

The load is chosen greedily, so it isn't always the best that could fit.

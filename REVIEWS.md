# Reviews

## 2027-01-08, at 376c71c

One bug, in retries. None was found in packing, receipts, requests or moving a stop.

### Bugs
1. **A write that's retried more than a day later is done twice, despite its `Idempotency-Key`.**
   - Input: an officer uploads a note with `Idempotency-Key: u`, and a coordinator withdraws it. The
     officer, who never saw the reply, sends the same upload with the same key 25 hours later.
   - Right answer: the first reply, and no change. README.md says that with a key "a retry isn't
     done twice". It gives no time limit, and officers are out of reach for days on a trip.
   - What it did: 201 with a new note, and the next trip loaded the withdrawn recording.
   - Likewise, a retried move to day 3 undid a coordinator's later move to day 5, and a retried
     `POST /groups` listed the group twice. All three were right after 23 hours, and wrong after 25
     and 48. This was seen in a scene, which runs the committed server on a simulated clock.

### For the owner to decide
Each was seen. Most look deliberate, but could hurt a user.
1. **One short-lived note stops a late visit from being recorded** (the open question in NOTES.md).
   A stop on day 1 has notes that are useful until days 3 and 90. Moving it to day 8 gets 409
   `note_too_late`, which doesn't name the note. The other note's receipt is then dated day 1, so
   the group is neglected on day 31 instead of day 38, which is what the ticket set out to prevent.
   Withdrawing the short-lived note doesn't lift the refusal.
2. **A coordinator can't be shut out.** A second one, added by `COORDINATOR_NAME`, gets 403
   `outranked` for disabling the first or resetting their password. Restarting with a new
   `COORDINATOR_PASSWORD` leaves the old one in force. So one who has left keeps every power.
3. **A delivery can get the wrong day.** With stops in one village on days 2 and 8, a note that's
   handed over at the second is dated day 2, even one that expired on day 3. And if a trip with a
   stop on day 20 closes on day 2, a receipt that comes on day 25 is dated day 20.
4. **A request can be held or answered by a note that's no use.** If its notes expire on an open
   trip, it stays `on_the_way` with `needs_recording` false, and asking again gets 409. A receipt
   for a withdrawn note answers it for good.
5. **Correcting a group's languages doesn't reach an open trip.** After a change from `lug` to
   `ach`, the manifest still lists the `lug` notes as pending, with no warning.
6. **Typing slips are accepted.** Any three lowercase letters pass as a language, so a note in `lgu`
   reaches no `lug` group. A village's name with a doubled space is listed as a second village.
7. **A cut download resumes only with `If-Range`.** A plain `Range` gets all 50 MB again, so
   `curl -C -` fails.

### Tried, with no fault found
- 27,000 random steps on the built server, with 810 plans and 459 kills, against a model written for
  this review. It compared loads, manifests, receipts' dates, requests and refusals, all on one day.
- In a scene, midnight in Uganda for neglect, new trips and moves.
- Odd dates, positions, sizes, names, topics, media types and cursors. Cut, chunked, compressed and
  multipart uploads. Strangers, other officers, and a key reused for another write.
- Twelve uploads, requests for advice or plans at once. Kills amid uploads, moves and receipts.
  Transfers that took over two minutes, and a withdrawal during a download.
- Audio that was cut short, replaced or removed on disk (503), and a cut journal (it won't start).
- 100 groups and 5,000 notes, with 300 requests and 60 open trips, and then with 400,000 receipts
  and 150 open trips. The slowest single plan, move or manifest that was timed took 0.7 s.

The 20 GB quota and a full disk weren't tried.

## 2027-01-08, second review, at cd9f206

No new bug. This looked where the first review didn't. The code hasn't changed since, so that
review's bug in retries is still open.

### For the owner to decide
Each was seen. None is clearly against the rules, but each could hurt a user.
1. **A late receipt doesn't reach a second trip.** A trip closes with no receipt for a note that's
   useful until day 3, and a second trip loads it for day 1. The first trip's receipt then comes.
   The second manifest still shows the note as pending, and moving that stop to day 5 gets 409
   `note_too_late`, over a note that the group already has.
2. **Correcting a group's village leaves its notes held.** A trip to X loads a note for a group,
   which is then moved to Y. While that trip is open, another trip to Y loads nothing for the group.
3. **Topics that look alike don't match.** A request for `ng’ombe`, with a curly apostrophe, has
   `needs_recording` true beside a usable note on `ng'ombe`. So does one with a doubled space, a
   final full stop or a zero-width space.
4. **A misspelled name in a query is ignored,** though one in a JSON body gets 400. An upload with
   `recordedby=` gets 201, and the next trip assigns the group its own recording.
5. **At 5,000 current notes, a repeated recording gets `too_many_notes`,** with no `id`. So an officer
   who lost the reply to the last upload isn't told that it was saved. A retry with its key is right.
6. **`/healthz` says 200 while nothing can be saved:** with a full or failing disk, or with the data
   folder removed. The writes themselves are refused, with 507 or 503.
7. **A download's file name has no extension.** It's just the note's id, so a phone that goes by the
   extension may not play it. No phone was tried.

### Tried, with no fault found
- Time passing: 24 scenes of 400 random steps, over 5,600 days in all, with 542 trips and with power
  failures, against a model written for this review. It compared loads, manifests, neglect,
  receipts' dates, requests and refusals. Also a clock that's set a year ahead, and back.
- Data saved by 08a495d, 4c4d293 and e1b16df, after a kill and after a clean stop. It opens, and its
  open trip's stop can be moved.
- The 20 GB quota: exact to the byte, with four uploads racing for the last 50 MB, and after a kill.
  Withdrawing frees both the quota and the disk.
- A full disk and failing syncs, in a scene. Writes are refused, change nothing, and work again after.
- Full memory (`STET_MEMORY=256M`). Plans get 507 and a large manifest 503, while receipts, closing
  and signing in still work. A restart with more memory cures it.
- 3,000 groups, 5,000 notes, 9,000 open requests and 30 open trips of 500,000 assignments each. A
  filtered list of requests took under 0.1 s, and a restart 4 s. Sixteen 37 MB manifests at once.
- Odd account names and passwords. Disabling, a reset or a logout amid an upload. A session's end
  after 30 days. A key reused for other audio, or by another officer.
- A second server on the same data. A data folder that's linked, or is copied, moved or removed
  while in use. Lists paged across a restart, and README's example as it's written.

# Notes

## Rules that must always hold
"I" is a field officer.

Loads:

1. My load never takes more than the free space that I declared.
2. I carry a note once, however many villages it's for.
3. A group is only assigned a note that it understands, that reaches it by its last useful day, that
   it doesn't have yet, and that no open trip is bringing it.
4. Neglected groups get their turn before any other space is used. No space then goes to notes that
   nobody asked for while a waiting request on the route has nothing in the load and an eligible
   note for it fits. After that, the notes that the most groups can use per byte go first, and no
   usable note stays behind while there's room for it.

Visits and receipts:

5. A visit's date is always that of its trip's earliest stop in its village. Moving a stop never
   adds a note to my phone.
6. Only a receipt makes a note delivered, and a receipt is never changed or lost. Without one, the
   note can be sent to that group again once the trip closes.

Requests and topics:

7. Only a receipt answers a request, and it then stays answered. Without one, it waits again once
   the trips carrying its answer close, unless it was cancelled. Only trips that were planned after
   it was entered count toward it.
8. A group has at most three requests waiting or on the way, and a new one's topic matches none of
   theirs.
9. The search, requests and new trips all agree on which topics match.

Permissions and retries:

10. Only I or a coordinator can withdraw my note, cancel a request that I entered, move my trip's
    stops, hand in its receipts or close it.
11. Only the coordinator named at the latest start can disable, enable or reset another coordinator.
12. A write that I retry with its key within 90 days is never done twice.

## Other rules
These are the ones that neither SPEC.md nor README.md gives. The owner decided those marked (owner).

### Officers and their calls
- Officers are trusted staff. Their trips and receipts are kept for good, with no quota, and one
  officer may use all of the 5,000 current notes (owner).
- `COORDINATOR_NAME` names an account whatever its case. After a start without it, nobody can
  disable, enable or reset a coordinator.
- A write that was refused doesn't use up its key, so its retry is judged afresh.

### Villages and languages
- Village names are unique, whatever their case, so add the district to tell two apart. An extra
  space inside a name or a full stop after it makes it another name. A village can't be renamed.
- Any three lowercase letters pass as a language's code, so a note in `lgu` reaches no `lug` group.

### Notes
- An upload is refused if it's empty, or if its last useful day has passed. The audio isn't decoded.
- At 5,000 current notes, even a recording that's already here gets `too_many_notes`, with no `id`.
- A note's media type is its upload's Content-Type, if that's audio or video and has at most 255
  bytes. Otherwise it's application/octet-stream.
- An expired note's audio counts toward its uploader's 20 GB until the note is withdrawn.
- A note's label can't be edited. To correct it, or to reuse a recording next season, withdraw the
  note and upload it again. It's then a new note, and also goes to the groups that had it (owner).

### Planning a trip
- A new trip's stop can't be dated before today.
- A note is in time if it arrives before its first useful day, so one for a later season competes
  for space with one for today (owner).
- A topic doesn't limit who can use a note (owner).
- A neglected group's first turn is its best note by groups per byte, even where a smaller one would
  leave room for the next neglected group (owner).
- A request that's passed over, or whose notes don't fit, still takes its group's place in that
  round. One with no eligible note takes none.
- Notes with the same groups per byte go by which expires sooner, and then by which is older. Groups
  that have waited equally long go in the order that they were listed.
- A trip opens even if its load is empty.

### Open trips and their stops
- Later uploads, withdrawals and corrections to groups don't change a plan, though its manifest
  marks a note that was withdrawn.
- A trip never closes by itself. It holds its notes until it's closed, even if its officer is
  disabled or its stop is years away (owner). It also holds them for a group that has since moved.
- Any note that the manifest shows as pending can hold back a move. That includes a note that was
  withdrawn, or that another trip has since delivered, but not one that this trip has delivered to
  that group.
- If a move has several faults, the first of these is reported: a malformed body, an unknown trip,
  another officer's trip, an unknown position, a closed trip, too early a date, and a late note.

### Receipts
- A receipt is the officer's word that a group got a note. Groups sign nothing (owner).
- A whole batch is refused if any receipt in it is for a note that the trip didn't have for that
  group.

### Requests
- Topics that have only full stops, spaces and zero-width spaces all match each other.
- A trip that's planned while a request is on the way doesn't list it, but still counts toward it if
  it happens to bring the group a note on the topic.
- A receipt answers a request even if its note has since expired or been withdrawn. A note that
  expires on an open trip keeps the request on the way.
- Filtering the list by a group that isn't listed gives an empty page.

# Notes

## Rules that must always hold
1. My load never takes more than the free space that I declared.
2. I carry a note once, however many villages it's for.
3. A group is only assigned a note that it understands, and that reaches it by its last useful day.
4. Neglected groups get their turn before any space goes to requests or to the rest. Requests come
   next. Then the notes that the most groups can use per byte go first, and no usable note stays
   behind while there's room for it.
5. A group isn't assigned a note that it already has, or that an open trip is bringing it.
6. Only a receipt makes a note delivered, and a receipt is never lost. Without one, the note can be
   sent to that group again once the trip closes.
7. Only I or a coordinator can hand in receipts for my trip, or close it.
8. Only I or a coordinator can withdraw my note.
9. After the first turns, no space goes to notes that nobody asked for while a waiting request on
   the route has nothing in the load and an eligible note for it fits.
10. Only a receipt answers a request, and it then stays answered. Without one, it waits again once
    the trips carrying its answer close, unless it was cancelled. Only trips that were planned after
    it was entered count toward it.
11. A group has at most three requests waiting or on the way, and a new one's topic matches none of
    theirs.
12. Only I or a coordinator can cancel a request that I entered.
13. A visit's date is always that of its trip's earliest stop in its village.
14. Moving a stop never adds a note to my phone, and never changes a receipt.
15. Only I or a coordinator can move my trip's stops.
16. A write that I retry with its key within 90 days is never done twice.
17. Only the coordinator named at the latest start can disable, enable or reset another coordinator.
18. The search, requests and new trips all agree on which topics match.

## Other rules
Decided by the owner:
- Officers are trusted staff. Trips and receipts are kept for good, with no quota.
- Officers have no shares of the 5,000 current notes, so one may use them all.
- A group is neglected if it has had no receipt for 30 days, or none ever. Its first turn is one
  note, and whoever has waited longest goes first. That note is its best by groups per byte, even
  where a smaller one would leave room for the next neglected group.
- A note is in time if it arrives before its first useful day, so one for a later season competes
  for space with one for today.
- A topic doesn't limit who can use a note.
- A trip never closes by itself. It holds its notes until its officer or a coordinator closes it,
  even if its officer is disabled or its stop is years away.
- A recording that's uploaded again with a corrected label also goes to the groups that had it.
- A receipt is the officer's word that a group got a note. Groups sign nothing.

About requests:
- A request shows its topic as it was typed.
- Topics that have only full stops, spaces and zero-width spaces all match each other.
- A trip that's planned while a request is on the way doesn't list it, but still counts toward it if
  it happens to bring the group a note on the topic.
- A receipt answers a request even if its note has since expired or been withdrawn. A note that
  expires on an open trip keeps the request on the way.
- A request that's passed over, or whose notes don't fit, still takes its group's place in that
  round. One with no eligible note takes none.
- Filtering the list by a group that isn't listed gives an empty page.

About moving a stop:
- By rule 3, a move is refused if it would put a visit after the last useful day of a note that the
  manifest shows as pending there. That includes a note that was withdrawn, or that another trip has
  since delivered. A note that this trip has delivered to that group doesn't hold the visit back.
- If a move has several faults, the first of these is reported: a malformed body, an unknown trip,
  another officer's trip, an unknown position, a closed trip, too early a date, and a late note.

About the rest:
- A write that was refused doesn't use up its key, so its retry is judged afresh.
- `COORDINATOR_NAME` names an account whatever its case. After a start without it, nobody can
  disable, enable or reset a coordinator.
- Village names are unique, whatever their case, so add the district to tell two apart. An extra
  space inside a name makes it another name, and a village can't be renamed.
- An upload is refused if it's empty, or if its last useful day has passed. The audio isn't decoded.
- A note's media type is its upload's Content-Type, if that's audio or video and has at most 255
  bytes. Otherwise it's application/octet-stream.
- An expired note's audio counts toward its uploader's 20 GB until the note is withdrawn.
- A note's label can't be edited. To correct it, or to reuse a recording next season, withdraw the
  note and upload it again. It then counts as a new note, which no group has yet.
- A new trip's stop can't be dated before today.
- Notes with the same groups per byte go by which expires sooner, and then by which is older. Groups
  that have waited equally long go in the order that they were listed.
- A trip opens even if its load is empty. Its plan is then fixed, apart from its dates: later
  uploads, withdrawals and corrections to groups don't change it, though its manifest marks a note
  that was withdrawn.
- A receipt has to be for a note that its trip had for that group, or its whole batch is refused.
- A delivery takes the date that its visit has when the receipt comes, or that day if it's earlier.

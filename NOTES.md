# Notes

## Open questions
- **How long must trips and receipts be kept, and may an officer plan any number of trips?** Here
  they all stay in memory for good, with no quota. The largest trip takes about 45 MB, so an officer
  who plans and closes 15 of them fills a 1 GB server. Others' plans and receipts can then get 507
  until it's given more memory. Old trips could be dropped, but would then take no late receipts.
- **Should each officer have a share of the 5,000 current notes?** Here one can use them all, and
  nobody else can upload until some expire or are withdrawn.
- **Who is neglected, and what is a first turn?** Here it's a group with no receipt for 30 days, or
  none ever. Its turn is one note, and whoever has waited longest goes first. That note is its best
  by groups per byte, even where a smaller one would leave room for the next neglected group.
- **Is a note in time if it arrives before its first useful day?** Here it is, since the next visit
  may be too late. So a note for a later season competes for space with one for today.
- **Does the topic limit who can use a note?** Here it doesn't. It's a label to show and search by.
- **Should a forgotten trip close by itself?** Here it doesn't. It holds its notes until its officer
  or a coordinator closes it, even if its officer is disabled, or its stop is years away and another
  officer is going tomorrow.
- **Should a group get a recording again after its label is corrected?** Here it does, since a new
  upload is a new note. Receipts could follow the recording, but it couldn't then go out next season.
- **What is a receipt?** Here it's the officer's word that a group got a note. Groups sign nothing.

## Rules that must always hold
1. My load never takes more than the free space that I declared.
2. I carry a note once, however many villages it's for.
3. A group is only assigned a note that it understands, and that reaches it by its last useful day.
4. Neglected groups get their turn before any space goes to the rest. Then the notes that the most
   groups can use per byte go first, and no usable note stays behind while there's room for it.
5. A group isn't assigned a note that it already has, or that an open trip is bringing it.
6. Only a receipt makes a note delivered, and a receipt is never lost. Without one, the note can be
   sent to that group again once the trip closes.
7. Only I or a coordinator can hand in receipts for my trip, or close it.
8. Only I or a coordinator can withdraw my note.

## Other rules
- Village names are unique, whatever their case, so add the district to tell two apart. An extra
  space inside a name makes it another name, and a village can't be renamed.
- An upload is refused if it's empty, or if its last useful day has passed. The audio isn't decoded.
- A note's media type is its upload's Content-Type, if that's audio or video and has at most 255
  bytes. Otherwise it's application/octet-stream.
- An expired note's audio counts toward its uploader's 20 GB until the note is withdrawn.
- A note's label can't be edited. To correct it, or to reuse a recording next season, withdraw the
  note and upload it again. It then counts as a new note, which no group has yet.
- A stop can't be dated before today. If a route has a village twice, its earliest date counts.
- Notes with the same groups per byte go by which expires sooner, and then by which is older. Groups
  that have waited equally long go in the order that they were listed.
- A trip opens even if its load is empty. Its plan is then fixed: later uploads, withdrawals and
  corrections to groups don't change it, though its manifest marks a note that was withdrawn.
- A receipt has to be for a note that its trip had for that group, or its whole batch is refused.
- A delivery is dated by its stop, or by the day that its receipt came if that's earlier.

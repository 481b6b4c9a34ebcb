// The receipts, which say what was delivered.
part of state

// A group, a note and a trip. The trip is last so that `has_receipt_for` can leave it out.
// Functions take the three by name, in their usual order of trip, group and note.
pub type ReceiptKey = (Text, Text, Text)

pub data Receipt { delivered_on: Date, recorded_at: Moment }
pub data ReceiptIndexes { group_and_date: store.Index<(Text, Date)>, note: store.Index<Text> }

pub ReceiptIndexes is store.Indexes<ReceiptKey, Receipt> {
  fn add_keys(edit self, key: ReceiptKey, receipt: Receipt) {
    (group, note, _) = key
    @group_and_date.add((group, receipt.delivered_on))
    @note.add(note)
  }
}

pub fn State.add_receipt(edit self, trip: Text, group: Text, note: Text, take receipt: Receipt) {
  @receipts.insert((group, note, trip), receipt)
}

pub fn State.has_delivered(self, trip: Text, group: Text, note: Text) -> Bool {
  @receipts.has((group, note, trip))
}

// Whether any trip has delivered the note to the group.
pub fn State.has_receipt_for(self, group: Str, note: Str) -> Bool {
  claim result == promises.has_received(self, group, note)

  @receipts.count_under((group, note)) > 0
}

pub fn State.last_served(self, group: Str) -> Date? {
  claim every day: Int {
    promises.was_served_since(self, group, day)
      == (result is some(date) and date.day_number() >= day)
  }

  latest = @receipts.all_by(it => it.group_and_date).under(group).reversed().limit(1).values()
  prove every key: ReceiptKey {
    (served, _, _) = key
    if served == group and @receipts.row(key) is not none { latest.size == 1 }
  }

  prove every key: ReceiptKey {
    (served, _, _) = key
    if served == group and @receipts.row(key) is some(receipt) and latest.size == 1 {
      receipt.delivered_on.day_number() <= latest[0].delivered_on.day_number()
    }
  }

  latest.first()?.delivered_on
}

fn receipt_rules(before: State, after: State, edit tx: Tx) {
  receipts_are_fixed = after.receipts.all_old_rows(before.receipts, _ => false)
  kept_receipts_are_fixed =
    tx.keeps_rule("a receipt is never changed or removed", receipts_are_fixed)
  proved require kept_receipts_are_fixed

  receipts_are_due = after.receipts.all_changes(before.receipts, ((group, note, trip), _, _) => {
    before.is_assigned(trip, group, note)
  })

  kept_receipts_are_due =
    tx.keeps_rule("a receipt is for a note that its trip had for that group", receipts_are_due)
  proved require kept_receipts_are_due

  only_own_receipts = after.receipts.all_changes(before.receipts, ((_, _, trip), _, _) => {
    before.officer_of(trip) is some(officer) and access.acts_for(tx, officer)
  })

  kept_only_own_receipts =
    tx.keeps_rule("only its officer or a coordinator hands in a trip's receipts", only_own_receipts)
  proved require kept_only_own_receipts

  if not tx.skips_proof {
    proved require promises.dates_receipts(before, after, tx.now)
  }
}

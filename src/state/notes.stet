// The voice notes.
part of state

// What an officer says about a note. `recorded_by` is a group's id.
pub data Label {
  language: Language,
  topic: Name,
  useful_from: Date,
  useful_until: Date,
  recorded_by: Text? = none,
}

pub Label is Json { writes_null = true }

// A note that was withdrawn has no audio.
pub data Note {
  label: Label,
  bytes: NoteSize,
  media_type: Text,
  uploaded_by: Text,
  audio: attachments.File?,
}

// `offered_until` has day numbers, since a proof can't tell which rows are in a range of dates.
pub data NoteIndexes { sha256: store.Index<Text>, offered_until: store.Index<Int> }

pub NoteIndexes is store.Indexes<Text, Note> {
  fn add_keys(edit self, _id: Text, note: Note) {
    audio = note.audio else return
    @sha256.add_unique(audio.sha256)  // Otherwise a phone could carry one recording twice.
    @offered_until.add(note.label.useful_until.day_number())
  }
}

fn State.has_audio(self, note: Str) -> Bool {
  @notes.read(note, row => row.audio is not none) == true
}

fn note_rules(before: State, after: State, edit tx: Tx) {
  // Open trips were planned by these.
  labels_are_fixed = after.notes.all_changes(before.notes, (_, was, now) => {
    was is none or (now?.label == was?.label and now?.bytes == was?.bytes)
  })

  kept_labels_are_fixed =
    tx.keeps_rule("a note is never removed, and keeps its label and size", labels_are_fixed)
  proved require kept_labels_are_fixed

  // A load is added up from `bytes`, but it's the audio that goes on the phone.
  sizes_are_real = after.notes.all_changes(before.notes, (_, _, now) => {
    note = now else return true
    audio = note.audio else return true
    note.bytes == audio.blob.size
  })

  kept_sizes_are_real = tx.keeps_rule("a note's size is that of its audio", sizes_are_real)
  proved require kept_sizes_are_real

  only_own_notes = after.notes.all_changes(before.notes, (_, was, now) => {
    (was else now) is some(note)
      and access.acts_for(tx, note.uploaded_by)
      and now?.uploaded_by == note.uploaded_by
  })

  kept_only_own_notes = tx.keeps_rule(
    "a note keeps its uploader, and only they or a coordinator change it",
    only_own_notes,
  )
  proved require kept_only_own_notes
}

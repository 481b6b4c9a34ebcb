// The routes for voice notes and their audio.
import error
import format
import json { Json }
import server/attachments { File }
import server/http { Request, Response }
import server/rules
import server/saved_state { Tx }
import server/verbs { Verbs }
import ./access { Officer }
import ./calendar
import ./packing { Language, NoteSize, max_note_bytes }
import ./paging { Page, PageSize }
import ./refusals
import ./state { database, Label, Note, State }
import ./topics

// Planning a trip looks at every current note while other writers wait, so their number is limited.
const max_current_notes = 5_000

pub fn add_routes(edit router: http.Router<Text>) {
  router.with(http.Options { max_body: max_note_bytes, stream_body: true }, group => {
    group.write_stream("POST /notes", upload)
  })

  router.read("GET /notes", list)
  router.read("GET /notes/:id", show)
  router.stream("GET /notes/:id/audio", download)
  router.write("DELETE /notes/:id", withdraw)
}

// RFC 6838 allows 127 bytes on each side of the slash.
pub type MediaType = Text where it.size <= 255

pub data NoteView {
  id: Text,
  label: format.Flat<Label>,
  bytes: Int,
  media_type: MediaType,
  sha256: Text?,
  uploaded_by: Text,
  is_withdrawn: Bool,
}

pub NoteView is Json { writes_null = true }

pub fn view(id: Str, note: Note) -> NoteView {
  NoteView {
    id,
    label: format.Flat { value: note.label },
    bytes: note.bytes,
    media_type: usable_media_type(note.media_type),
    sha256: note.audio?.sha256,
    uploaded_by: note.uploaded_by,
    is_withdrawn: note.audio is none,
  }
}

fn check_upload(state: State, tx: Tx, label: Label) {
  today = calendar.date_at(tx.now)
  error.check(label.useful_from <= label.useful_until, "useful_until is before useful_from")
  error.check(today <= label.useful_until, "useful_until has already passed")
  if label.recorded_by is some(group) {
    _ = error.check_field("recorded_by", state.groups.get(group), "isn't a group's id")
  }

  current = state.notes.all_by(it => it.offered_until).from(today.day_number())
  if current.count() >= max_current_notes {
    fail error.conflict("there are too many current notes", code: "too_many_notes")
  }
}

// Some phones record a voice note in a video container, such as video/3gpp. Replies use this too,
// since a saved note's type may be of any length.
fn usable_media_type(sent: Str) -> MediaType {
  if sent.cut('/').0 is "audio" | "video" and MediaType.of(sent) is some(usable) { return usable }
  "application/octet-stream"
}

// The note that already has an upload's audio.
data Original is Json { id: Text }

data UploadQuery is http.Query { label: format.Flat<Label> }

// The body is the audio, and the label is in the query.
fn upload(caller: Officer, edit out: http.Stream, request: Request, query: UploadQuery) {
  (label, media_type) = (query.label.value, usable_media_type(request.media_type() else ""))
  attachments.receive(
    request,
    rules.caller(caller),
    database.upload_folder(),
    max_note_bytes,
    edit out,
    database,
    (state, tx) => {
      check_upload(state, tx, label)
      tx.user_id
    },
    (state, tx, audio) => save(edit state, edit tx, label, media_type, audio),
  )
}

fn save(edit state: State, edit tx: Tx, label: Label, media_type: Str, audio: File) -> Response {
  bytes = NoteSize.of(audio.blob.size) else fail error.bad_request("the recording is empty")
  if state.notes.find(it => it.sha256, audio.sha256) is some((original, _)) {
    failure = error.conflict("that recording is already here", code: "duplicate")
    return refusals.with_details(failure, Original { id: original })
  }

  (id, note) = (tx.new_id(), Note { label, bytes, media_type, uploaded_by: tx.user_id, audio })
  state.notes.insert(id, note)
  http.json_of(201, view(id, note))
}

data Search is http.Query {
  language: Language?,
  topic: Text?,
  from: Text = "",
  limit: PageSize = paging.default_size,
}

fn list(_: Officer, request: Request, search: Search) -> Page<NoteView> {
  topic = search.topic.map(text => topics.key(text))
  database.read(request, state => {
    paging.reply(
      state.notes.all().reversed().page<NoteView>(search.from, search.limit, (id, note) => {
        if search.language is some(language) and note.label.language != language { return none }
        if topic is some(key) and topics.key(note.label.topic) != key { return none }
        view(id, note)
      })
    )
  })
}

fn show(_: Officer, request: Request, id: Str) -> NoteView {
  database.read(request, state => view(id, error.found(state.notes.get(id))))
}

fn download(_: Officer, edit out: http.Stream, request: Request, id: Str) {
  note = database.read(request, state => error.found(state.notes.get(id)))
  audio = note.audio else fail error.new(410, "the note was withdrawn", code: "withdrawn")
  media_type = usable_media_type(note.media_type)
  name = "{id}{extension(media_type)}"
  attachments.send(request, database.upload_folder(), audio, media_type, name, edit out)
}

table extension(media_type: Str) -> Str {
  "audio/amr"                  => ".amr"
  "audio/aac"                  => ".aac"
  "audio/ogg"                  => ".ogg"
  "audio/opus"                 => ".opus"
  "audio/mpeg"                 => ".mp3"
  "audio/mp4" or "audio/x-m4a" => ".m4a"
  "audio/wav" or "audio/x-wav" => ".wav"
  "audio/3gpp" or "video/3gpp" => ".3gp"
  "video/mp4"                  => ".mp4"
  else                         => ""
}

// This deletes the audio. The row stays, since trips and receipts refer to it.
fn withdraw(caller: Officer, request: Request, id: Str) -> Response {
  database.write(request, caller, (state, tx) => {
    var note = error.found(state.notes.get(id))
    access.check_acts_for(tx, note.uploaded_by)
    tx.allow_when_full()
    note.audio = none
    state.notes.put(id, note)
    http.empty(204)
  })
}

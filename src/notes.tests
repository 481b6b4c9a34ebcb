import json
import tasks
import server/scenarios { Reply, TestClient, power_loss, start }
import ./scenes { add_note, coordinator, file_name, ids_in, new_officer, upload_path, with_server }

with scenarios

test "a note's audio survives a power loss, byte for byte" {
  with_server(() => {
    grace = coordinator()
    audio: List<u8> = [0, 255, 128, 10]
    sender = grace.with_header("content-type", "audio/amr")
    id = add_note(sender, audio)
    power_loss()
    start([])

    reply = grace.get("/notes/{id}/audio")
    expect reply.bytes() == audio and reply.header("content-type") == "audio/amr"
    expect grace.get("/notes/{id}").int_at("bytes") == 4
  })
}

test "a cut download resumes only with its ETag as If-Range" {
  with_server(() => {
    okello = new_officer(coordinator(), "okello")
    path = "/notes/{add_note(okello, "0123456789")}/audio"
    resuming = okello.with_header("range", "bytes=4-")
    whole = resuming.get(path)
    expect whole.status() == 200 and whole.body == "0123456789"

    rest = resuming.with_header("if-range", whole.header("etag")).get(path)
    expect rest.status() == 206 and rest.body == "456789"
    stale = resuming.with_header("if-range", `"other"`).get(path)
    expect stale.status() == 200 and stale.body == "0123456789"
  })
}

// Uploads a note whose audio is the text of its media type.
fn add_note_as(client: TestClient, media_type: Str) -> Text {
  add_note(client.with_header("content-type", media_type), media_type)
}

test "a download's name tells a phone how to play it" {
  with_server(() => {
    grace = coordinator()
    cases = [
      ("audio/amr", ".amr", "audio/amr"),
      ("audio/ogg; codecs=opus", ".ogg", "audio/ogg"),
      ("video/3gpp", ".3gp", "video/3gpp"),
      ("audio/odd", "", "audio/odd"),
      ("text/html", "", "application/octet-stream"),
    ]
    for (sent, ending, shown) in cases {
      id = add_note_as(grace, sent)
      reply = grace.get("/notes/{id}/audio")
      expect file_name(reply) == "{id}{ending}"
      expect reply.body == sent and reply.header("content-type") == shown
    }
  })
}

test "just the listed media types get an extension, however the upload spelled them" {
  with_server(() => {
    grace = coordinator()
    listed = [
      (".amr", "audio/amr"),
      (".aac", "audio/aac"),
      (".ogg", "audio/ogg"),
      (".opus", "audio/opus"),
      (".mp3", "audio/mpeg"),
      (".m4a", "audio/mp4 audio/x-m4a"),
      (".wav", "audio/wav audio/x-wav"),
      (".3gp", "audio/3gpp video/3gpp"),
      (".mp4", "video/mp4"),
      ("", "audio/amr-wb audio/3gpp2 audio/mp3 audio/exe video/ogg video/mpeg application/ogg"),
    ]
    for (ending, media_types) in listed {
      for plain in media_types.words() {
        for sent in ["{plain}", plain.upper_ascii(), "{plain} ; rate=8000"] {
          id = add_note_as(grace, sent)
          expect file_name(grace.get("/notes/{id}/audio")) == "{id}{ending}"
        }
      }
    }
  })
}

test "an upload needs audio and a sound label" {
  with_server(() => {
    grace = coordinator()
    bad_paths = [
      upload_path(language: "Luganda"),
      upload_path(until: "2027-02-28"),
      upload_path(until: "2027-04-31"),
      upload_path(from: "2028-01-01"),
      upload_path(recorded_by: "nobody"),
    ]
    for path in bad_paths { expect scenes.upload(grace, "buzz", path).status() == 400 }

    expect scenes.upload(grace, "", upload_path()).status() == 400
    expect grace.get("/notes").int_at("items.size") == 0
  })
}

test "an unknown name in a query is ignored, and a repeated one is refused" {
  with_server(() => {
    world = scenes.set_up_district()
    misspelled = scenes.upload(world.okello, "one", "{upload_path()}&recordedby={world.group}")
    expect misspelled.status() == 201 and misspelled.json_at("recorded_by") == "null"
    expect scenes.upload(world.okello, "two", "{upload_path()}&language=lug").status() == 400
  })
}

test "a recording is a duplicate until it's withdrawn, and is then new to the groups that had it" {
  with_server(() => {
    world = scenes.set_up_district()
    okello = world.okello
    (note, trip) = (add_note(okello, "buzz"), world.plan(okello))
    scenes.deliver(okello, trip, world.group, [note])
    scenes.close_trip(okello, trip)

    again = scenes.upload(okello, "buzz", upload_path(topic: "wax"))
    expect again.status() == 409
    expect again.body
      == json.object()
        .put("error", "duplicate")
        .put("message", "that recording is already here")
        .put("id", note)
        .finish()

    expect okello.delete("/notes/{note}").status() == 204
    corrected = add_note(okello, "buzz", topic: "wax")
    expect scenes.loaded(okello, world.plan(okello)) == [corrected]
    listed = okello.get("/notes")
    expect ids_in(listed) == [corrected, note] and listed.json_at("items.1.is_withdrawn") == "true"
  })
}

test "a recording that two officers upload at once becomes one note" {
  with_server(() => {
    officers = [coordinator(), new_officer(coordinator(), "okello")]
    replies = simulate(only: [], () => {
      tasks.map_index(2, i => scenes.upload(officers[i], "buzz", upload_path()))
    })

    expect replies.map(reply => reply.status()).sorted() == [201, 409]
    expect replies[0].text_at("id") == replies[1].text_at("id")
  })
}

test "notes are found by language and by topic" {
  with_server(() => {
    grace = coordinator()
    _ = add_note(grace, "one")
    acholi = add_note(grace, "two", language: "ach")

    found = grace.get("/notes?language=ach&topic=HARVEST")
    expect found.int_at("items.size") == 1 and found.text_at("items.0.id") == acholi
    expect grace.get("/notes?topic=wax").int_at("items.size") == 0
  })
}

test "a search overlooks stray spaces and a final full stop, and guesses no further" {
  with_server(() => {
    grace = coordinator()
    note = add_note(grace, "buzz", topic: "wax moth")
    for topic in ["wax  moth", "wax\u{a0}moth", "wax\u{200b} moth", "Wax moth . "] {
      expect ids_in(grace.get("/notes?topic={topic.percent_encode()}")) == [note]
    }

    for topic in ["waxmoth", "wax moths", "wax. moth", "."] {
      expect ids_in(grace.get("/notes?topic={topic.percent_encode()}")).is_empty()
    }
  })
}

test "only its uploader or a coordinator withdraws a note, and its audio can then be used again" {
  with_server(() => {
    grace = coordinator()
    (okello, amina) = (new_officer(grace, "okello"), new_officer(grace, "amina"))
    for allowed in [okello, grace] {
      id = add_note(okello, "buzz")
      expect amina.delete("/notes/{id}").status() == 403
      expect allowed.delete("/notes/{id}").status() == 204
      expect okello.get("/notes/{id}/audio").status() == 410
      expect okello.get("/notes/{id}").json_at("is_withdrawn") == "true"
    }
  })
}

fn label_for_day(day: Int) -> Label {
  date = calendar.date_at(Moment.epoch() + 24h * day)
  Label { language: "lug", topic: "wax", useful_from: date, useful_until: date }
}

test "a note that has expired in Uganda can't be uploaded, and doesn't count toward the limit" {
  var state = State {}, tx = saved_state.fake_tx("okello", Moment.epoch() + 21h - 1ms)
  for i in 0..max_current_notes {
    _ = save(edit state, edit tx, label_for_day(0), "audio/amr", attachments.fake_file("{i}"))
  }

  expect check_upload(state, tx, label_for_day(1)) fails error.Error { status: 409, .. }

  at_midnight = saved_state.fake_tx("okello", Moment.epoch() + 21h)
  expect check_upload(state, at_midnight, label_for_day(0)) fails error.Error { status: 400, .. }
  expect check_upload(state, at_midnight, label_for_day(1)) succeeds
}

test "a saved media type is shown as it is up to 255 bytes, and as unknown past that" {
  longest = "audio/{"a".repeat(249)}"
  note = Note {
    label: label_for_day(0),
    bytes: 1,
    media_type: longest,
    uploaded_by: "",
    audio: none,
  }

  expect view("a", note).media_type == longest
  expect view("a", Note { ..note, media_type: "{longest}a" }).media_type
    == "application/octet-stream"
}

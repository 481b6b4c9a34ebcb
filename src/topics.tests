import unicode
import server/scenarios
import ./scenes { created_id, ids_in }

test key {
  " Ng’ombe\u{a0} WA . " => "ng'ombe wa"
  "\u{149}"              => "'n"  // Folding its case gives U+02BC.
  "wax\u{200b}moth"      => "waxmoth"
  "wax\u{200c}\u{feff}…" => "wax\u{200c}\u{feff}…"
  ". .\u{200b}"          => ""
  ""                     => ""
}

// No two of these match, however they're typed.
const distinct: List<Text> = [
  "ng'ombe wa café",
  "ngombe wa café",
  "ng`ombe wa café",
  "ng'ombewa café",
  "ng'ombe. wa café",
  ".ng'ombe wa café",
  "ng'ombe wa cafe",
  "ng'ombe wa café?",
]

type Meaning = Int where 0 <= it < 8
type Choice = Int where 0 <= it < 4

// One of those topics, as some phone's keyboard types it.
data Typed {
  meaning: Meaning,
  apostrophe: Choice,
  gap: Choice,
  start: Choice,
  end: Choice,
  is_upper: Bool,
  splits_accents: Bool,
  has_zero_widths: Bool,
}

fn Typed.topic(self) -> Text {
  var text = distinct[@meaning]
    .replace("'", ["'", "\u{2018}", "\u{2019}", "\u{2bc}"][@apostrophe])
    .replace(" ", [" ", "  ", "\u{a0}", "\t\u{202f}\u{2007}\n"][@gap])
  text = ["", " ", "\u{a0} ", "\u{200b} "][@start] + text + ["", ".", " . ", "..\u{a0}."][@end]
  if @is_upper { text = unicode.upper(text) }
  if @splits_accents { text = unicode.nfd(text) }
  if @has_zero_widths {
    text = text.char_list().map(char => "{char}\u{200b}").join("")
  }

  text
}

type Topics = List<Typed> where 4 <= it.size <= 10

test "the search, requests and trips agree on which topics match" (labels: Topics, asked: Topics)
    with scenarios {
  set_time_limit(5m)
  scenes.with_server(() => {
    world = scenes.set_up_district()
    grace = world.grace
    var notes = List<(Text, Meaning)>(), expected = Map<Text, scenes.ListedRequest>()
    for at, typed in labels {
      notes.push((scenes.add_note(grace, "{at}", topic: typed.topic()), typed.meaning))
    }

    for typed in asked {
      topic = typed.topic()
      matching = notes.filter(note => note.1 == typed.meaning).map(note => note.0)
      expect ids_in(grace.get("/notes?topic={topic.percent_encode()}")) == matching.reversed()

      group = scenes.add_group(grace, world.kasana, ["lug"])
      reply = scenes.ask(grace, group, topic)
      expect reply.json_at("needs_recording") == "{matching.is_empty()}"
      expected[group] = scenes.ListedRequest { id: created_id(reply), topic, notes: matching }

      expect scenes.ask(grace, group, distinct[typed.meaning]).text_at("error") == "duplicate"
      expect scenes.ask(grace, group, labels[0].topic()).status()
        == if labels[0].meaning == typed.meaning { 409 } else { 201 }
    }

    trip = world.plan(grace)
    for group, listed in expected {
      expect scenes.listed_requests(grace, trip, group)[0] == listed
    }
  })
}

// What the three files call each speaker. Every earlier step uses the names in the speakers file.
import system
import unicode
import ./records { Segment }

// Each OLD that --name was given, and its NEW.
pub type Given = Map<Text, Text>

// Each speaker in the speakers file, and the name that's shown.
pub type Names { pub readonly shown: Map<Text, Text> }
  // Two different speakers never have the same name.
  claim every one, name in @shown {
    every other, other_name in @shown { one == other or name != other_name }
  }

pub data Refused { message: Text }

// Reads the values of --name.
pub fn read(arguments: [Text]) -> Given {
  var given = Given()
  for argument in arguments {
    bytes = system.raw_name_bytes(argument)
    text = bytes.utf8() else fail Refused { message: "--name must be in UTF-8" }
    (left, some(right)) = text.cut('=') else fail Refused { message: "--name takes OLD=NEW" }
    speaker = read_side(left, "OLD")
    name = read_side(right, "NEW")
    if given.has(speaker) {
      fail Refused { message: "--name is given twice for {speaker}" }
    }

    given[speaker] = name
  }

  given
}

// A side is read as a name in the speakers file is, where even its ends can't hold a line break.
fn read_side(text: Str, side: Str) -> Text {
  name = unicode.trim(text)
  if name.is_empty() { fail Refused { message: "--name has a blank {side}" } }
  if records.has_control_char(name) or text.has('\n') or text.has('\r') {
    fail Refused { message: "--name has a control character in {side}" }
  }

  unicode.nfc(name)
}

pub fn Names.new(given: Given, segments: [Segment]) -> Names {
  // It's refused just for an OLD that's unknown, or for a name that two speakers would share.
  claim succeeds
    == ((every speaker, _ in given { is_speaker(speaker, segments) }) and every one in segments {
      every other in segments {
        one.speaker == other.speaker or wanted(one.speaker, given) != wanted(other.speaker, given)
      }
    })

  claim if succeeds {
    result.are_for(segments) and every segment in segments {
      result.shown.get(segment.speaker) == wanted(segment.speaker, given)
    }
  }

  shown = Map.of(segments, each => (each.speaker, given.get(each.speaker) else each.speaker))
  for speaker, _ in given {
    if not shown.has(speaker) {
      fail Refused { message: "--name is given for {speaker}, who isn't in the speakers file" }
    }
  }

  var bearers = Map<Text, Text>()
  for speaker, name in shown {
    invariant every each, bearer in bearers { shown.get(bearer) == each and not _rest.has(bearer) }
    invariant every done, each in shown { _rest.has(done) or bearers.get(each) == done }

    if bearers.get(name) is some(other) {
      fail Refused { message: "--name would show both {other} and {speaker} as {name}" }
    }

    bearers[name] = speaker
  }

  Names { shown }
}

spec fn wanted(speaker: Text, given: Given) -> Text { given.get(speaker) else speaker }

pub spec fn is_speaker(name: Text, segments: [Segment]) -> Bool {
  any segment in segments { segment.speaker == name }
}

pub spec fn Names.are_for(self, segments: [Segment]) -> Bool {
  every speaker, _ in @shown { is_speaker(speaker, segments) }
}

pub fn Names.of(self, speaker: Str) -> Str {
  @shown.get(speaker) else panic("every speaker is in the speakers file")
}

// Returns the names of the speakers in a tie, as in "Paul or Thérèse".
pub fn Names.of_tie(self, speakers: [Text]) -> Text {
  speakers.map(speaker => @of(speaker)).sorted().join(" or ")
}

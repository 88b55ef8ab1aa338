// A note for what reaches the brain, so that the wait between a bump and its ache can be heard.
import browser
import ./record { Mark, Record }
import ./rules/network { Sense }

// A sense sounds at most once in this many ticks, however many pulses arrive.
const beat_ticks = 10

// The notes are all of one pentatonic scale, so any of them can sound together.
fn pitches(sense: Sense) -> List<F64> {
  match sense {
    :touch => [880.0, 1046.5, 1174.7, 1318.5, 1568.0]
    :ache => [110.0, 130.8, 146.8]
    :chord => [261.6, 329.6, 392.0, 523.3]
    :stroke => [440.0, 523.3, 587.3, 659.3]
  }
}

pub data Note { pitch: F64, volume: F64, seconds: F64 }

// The notes for the marks that were made after the tick `since`.
pub fn notes(record: Record, since: Int) -> List<Note> {
  var all = List<Note>()
  for sense in Sense.all {
    mark = record.marks.last_where(mark => mark.sense == sense and mark.tick > since) else continue
    has_sounded = record.marks.any(
      other => other.sense == sense
        and other.tick <= since
        and other.tick / beat_ticks == mark.tick / beat_ticks
    )
    if not has_sounded { all.extend(notes_for(mark)) }
  }

  all
}

fn notes_for(mark: Mark) -> List<Note> {
  scale = pitches(mark.sense)
  pitch = scale[mark.tick / beat_ticks % scale.size]
  match mark.sense {
    :touch => [Note { pitch, volume: 0.025, seconds: 0.35 }]
    :ache => [Note { pitch, volume: 0.11, seconds: 1.2 }]
    :chord => scale.map(each => Note { pitch: each, volume: 0.04, seconds: 2.5 })
    :stroke => [Note { pitch, volume: 0.06, seconds: 1.5 }]
  }
}

pub fn play(audio: AudioContext, note: Note) {
  now = audio.current_time
  tone = OscillatorNode(audio, frequency: note.pitch, type: :triangle)
  volume = GainNode(audio)
  volume.gain.set_value_at_time(0.0, now)
  volume.gain.linear_ramp_to_value_at_time(note.volume, now + 0.01)
  volume.gain.exponential_ramp_to_value_at_time(0.0001, now + note.seconds)
  tone.connect(volume)
  volume.connect(audio.destination)
  tone.start(now)
  tone.stop(now + note.seconds)
}

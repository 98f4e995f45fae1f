// The microphones and direct boxes in the engineer's case, and what each can be used for.
import json { Json }

pub table Kind   | label: Str {
  bass_mic       | "Bass mic"
  instrument_mic | "Instrument mic"
  vocal_mic      | "Vocal mic"
  pencil_mic     | "Pencil mic"
  clip_mic       | "Clip-on mic"
  direct_box     | "Direct box"
  stereo_box     | "Stereo direct box"
}

// Each row is one physical thing. Those of the same model are told apart by a letter.
pub table Gear | label: Str    | kind: Kind      | needs_power: Bool {
  beta52       | "Beta 52"     | :bass_mic       | false
  d112         | "D112"        | :bass_mic       | false
  sm57_a       | "SM57 A"      | :instrument_mic | false
  sm57_b       | "SM57 B"      | :instrument_mic | false
  sm57_c       | "SM57 C"      | :instrument_mic | false
  e609         | "e609"        | :instrument_mic | false
  md421        | "MD 421"      | :instrument_mic | false
  sm58_a       | "SM58 A"      | :vocal_mic      | false
  sm58_b       | "SM58 B"      | :vocal_mic      | false
  sm58_c       | "SM58 C"      | :vocal_mic      | false
  kms105       | "KMS 105"     | :vocal_mic      | true
  km184_a      | "KM 184 A"    | :pencil_mic     | true
  km184_b      | "KM 184 B"    | :pencil_mic     | true
  clip_a       | "Clip-on A"   | :clip_mic       | true
  clip_b       | "Clip-on B"   | :clip_mic       | true
  active_di_a  | "Active DI A" | :direct_box     | true
  active_di_b  | "Active DI B" | :direct_box     | true
  passive_di   | "Passive DI"  | :direct_box     | false
  stereo_di_a  | "Stereo DI A" | :stereo_box     | false
  stereo_di_b  | "Stereo DI B" | :stereo_box     | false
}

pub Gear is Json

// Something that makes a sound.
pub table Source | label: Str {
  kick           | "Kick"
  snare          | "Snare"
  overhead       | "Overhead"
  congas         | "Congas"
  bass           | "Bass"
  upright        | "Upright bass"
  tuba           | "Tuba"
  guitar_amp     | "Guitar amp"
  acoustic       | "Acoustic guitar"
  banjo          | "Banjo"
  fiddle         | "Fiddle"
  accordion      | "Accordion"
  keys           | "Keys"
  synth          | "Synth"
  trumpet        | "Trumpet"
  trombone       | "Trombone"
  sax            | "Sax"
  vocal          | "Vocal"
}

pub Source is Json

pub fn Source.is_stereo(self) -> Bool { self is :keys | :synth }

pub fn Source.is_drum(self) -> Bool { self is :kick | :snare | :overhead }

pub table suits(source: Source, kind: Kind) -> Bool {
  :kick                           | :bass_mic                               => true
  :snare or :congas               | :instrument_mic or :pencil_mic          => true
  :overhead                       | :pencil_mic                             => true
  :bass                           | :direct_box or :bass_mic                => true
  :upright                        | :direct_box or :clip_mic                => true
  :tuba                           | :bass_mic or :clip_mic                  => true
  :guitar_amp                     | :instrument_mic                         => true
  :acoustic                       | :direct_box or :pencil_mic              => true
  :banjo or :fiddle or :accordion | :clip_mic or :pencil_mic or :direct_box => true
  :keys or :synth                 | :stereo_box                             => true
  :trumpet or :trombone or :sax   | :clip_mic or :instrument_mic            => true
  :vocal                          | :vocal_mic                              => true
  _                               | _                                       => false
}

// A stereo source never loses a side to mono gear, and a mono one never takes a stereo box.
claim every source: Source {
  every kind: Kind {
    if suits(source, kind) { source.is_stereo() == (kind == :stereo_box) }
  }
}

pub fn gear_for(source: Source) -> List<Gear> { Gear.all.filter(gear => suits(source, gear.kind)) }

expect gear_for(:kick) == [:beta52, :d112]
expect Source.all.all(source => gear_for(source).size >= 2)

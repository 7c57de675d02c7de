// A whole tale, and perhaps a ride in it, as the letters and digits of a link. They're base64 of
// one JSON object, so no part of them can be cut off and leave something that opens.
import codec
import json { Json }
import ./blueprint
import ./design { Design }
import ./made { Made }
import ./track { Track }

pub data Parcel { made: Made, ride: Track? }

// Links outlast releases, so this counts as saved. `win` is the hint's blueprint, and `ride` is the
// ride's.
data Packed { design: Design, win: Text, ride: Text? = none }

Packed is Json { is_saved = true }

pub table Refusal | reason: Str {
  cut_short       | "That link doesn't hold a whole tale. It may have been cut short."
  breaks_rule     | "That link's tale breaks a rule of the workshop."
  hint_loses      | "That link's tale can't be won by its own hint."
}

// Returns none for a draft.
pub fn pack(made: Made, ride: Track?) -> Text? {
  claim (result is not none) == made.is_ready()
  claim if result is not none { made.is_won_by_its_hint() }
  claim if result is some(letters) {
    holds(letters, made, ride.map(track => blueprint.encode(made.design.ground(), track)))
  }

  if not made.is_ready() { return none }
  code = ride.map(track => blueprint.encode(made.design.ground(), track))
  text = json.encode(Packed { design: made.design, win: try made.hint_code, ride: code })
  proof codec.base64_round_trip(text.bytes, codec.base64_url_safe)
  codec.base64_url(text)
}

// Whether these letters stand for this tale, with the ride that has this blueprint.
spec fn holds(letters: Str, made: Made, ride: Text?) -> Bool {
  codec.base64_decoded_strict(letters.bytes, codec.base64_url_safe) is some(bytes)
    and bytes.utf8() is some(text)
    and made.hint_code is some(win)
    and json.means(text, Packed { design: made.design, win, ride })
}

pub fn unpack(letters: Str) -> Parcel {
  claim never panics
  claim if succeeds { result.made.is_ready() and result.made.is_won_by_its_hint() }
  claim if succeeds and result.ride is some(track) {
    track.is_built_on(result.made.tale().bare_track())
  }

  // A friend can open every tale that's shared, and gets that very tale.
  claim every sent: Made {
    if sent.is_ready() and holds(letters, sent, none) {
      succeeds and result == Parcel { made: sent, ride: none }
    }
  }

  // A ride's link opens no other tale either, so both kinds carry the sender's gold figure.
  claim every sent: Made {
    every ride: Text? {
      if succeeds and holds(letters, sent, ride) { result.made == sent }
    }
  }

  bytes = codec.from_base64_exact(letters, codec.base64_url_safe) else fail Refusal.cut_short
  text = bytes.utf8() else fail Refusal.cut_short
  packed = json.try_decode<Packed>(text) else fail Refusal.cut_short
  made = Made(packed.design, win: packed.win) catch _ { fail Refusal.breaks_rule }
  if made.hint_code is none { fail Refusal.hint_loses }
  if not made.is_ready() { fail Refusal.breaks_rule }
  code = packed.ride else return Parcel { made, ride: none }
  track = blueprint.decode(made.design.ground(), code) else fail Refusal.breaks_rule
  Parcel { made, ride: track }
}

// Reads a save, which a person or another version may have damaged.
part of progress

// Keeps all that's sound in a save. If the game isn't, the first tower takes its place.
pub fn Progress.read(text: Str) -> Progress? {
  claim if result is some(progress) {
    every record in progress.records { record.stars <= 3 }
  }

  Progress { game, records, shows_stranded } =
    try (json.try_decode<Progress>(text) else salvage(text))
  Progress {
    game: if game.has_room_to_count() { game } else { Game(0) },
    records: records.filter(record => record.is_sound()),
    shows_stranded,
  }
}

// The type checks the rest. It can't check this, since earlier saves may have any number of stars.
fn Record.is_sound(self) -> Bool { @stars <= Merit.all.size }

// A save whose parts haven't been decoded yet.
data Parts { game: RawJson?, records: RawJson?, shows_stranded: RawJson? }
Parts is Json

fn decode<T: Json>(part: RawJson?) -> T? { json.try_decode<T>((try part).text()) }

// Decodes each part and each record by itself, so that damage to one doesn't cost the others.
// Returns none if no part can be decoded.
fn salvage(text: Str) -> Progress? {
  parts = try json.try_decode<Parts>(text)
  game = decode<Game>(parts.game) else without_bolts(parts.game)
  entries = decode<List<RawJson>>(parts.records)
  shows_stranded = decode<Bool>(parts.shows_stranded)
  if game is none and entries is none and shows_stranded is none { return none }

  Progress {
    game: game else Game(0),
    records: (entries else []).filter_map(entry => decode<Record>(entry)),
    shows_stranded: shows_stranded else true,
  }
}

// Damage to the bolts costs all of them, and nothing else in the game.
fn without_bolts(game: RawJson?) -> Game? {
  var fields = try decode<Map<Text, RawJson>>(game)
  _ = fields.swap_remove("bolts")
  json.try_decode<Game>(json.encode(fields))
}

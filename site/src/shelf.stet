// Where the browser keeps My songs. Each has a record of its own, so tabs that save different songs
// at the same moment can't lose each other's work.
import codec
import json { Json }
import sha256
import storage
import ./library { Entry, Library, Name, Notation, SongId }

// A song's record is under its id. Its new name and its deletion each have a key of their own, so
// that they neither undo a save that another tab is making, nor are undone by one.
type Record = song(Entry) | renamed(SongId, Name) | deleted(SongId)
Record is Json

live records = storage.records<Record>("songs")

// Earlier versions of the page kept one song, here or else in :local. It's never written to.
live earlier = storage.slot("song", "", area: :unsent, from_text: readable, to_text: as_written)
var earliest = Storage.get(:local, "song")
pub live earlier_song: Notation? = Notation.of(@earlier.found else @earliest else "")

pub live is_loading = @records.is_loading
pub live is_unavailable = @records.is_unavailable
pub live has_failed = @records.has_failed

// While the records can't be read, the earlier song isn't listed. It may have a newer record, which
// a change would be saved over.
pub live library: Library = gather(@records.all, if @is_unavailable { none } else { @earlier_song })

// The earlier song is listed until it has a record. Its id comes from its text, so if a tab with an
// earlier page saves again after that, its song is listed too.
fn gather(records: Map<Text, Record>, earlier_song: Notation?) -> Library {
  // A deleted song is never listed, whatever has been saved since. Any other is, with its hits.
  claim every _, record in records {
    if record is :deleted(id) { not result.has(id) }
  }

  claim every id, record in records {
    if record is :song(entry) and not any _, other in records { other == :deleted(id) } {
      result.get(id)?.notation == entry.notation
    }
  }

  var found: Library = Map()
  if earlier_song is some(notation) {
    found[codec.hex(sha256.sha256(notation))] = Entry { name: "Song 1", notation, serial: 0 }
  }

  for key, record in records {
    if record is :song(entry) { found[key] = entry }
  }

  for _, record in records {
    match record {
      :song(_) => continue
      :renamed(id, name) => if edit found.get(id) is some(entry) { entry.name = name }
      :deleted(id) => _ = found.swap_remove(id)
    }
  }

  found
}

// `entry` is none for a song whose first change has been undone.
pub fn save(id: SongId, entry: Entry?) {
  if entry is some(kept) { @records.set(id, :song(kept)) } else { @records.remove(id) }
}

pub fn rename(id: SongId, name: Name) { @records.set("{id} renamed", :renamed(id, name)) }

pub fn delete(id: SongId) {
  @records.set("{id} deleted", :deleted(id))
  @records.remove("{id} renamed")
  @records.remove(id)
}

fn readable(text: Str) -> Text? { Notation.of(text).map(it => Text(it)) }

fn as_written(text: Text) -> Text { text }

// My songs, as plain values.
import json { Json }
import unicode
import ./notation { read_song }
import ./song { Song }

pub type SongId = Text
pub type Name = Text where not unicode.trim(it).is_empty()
pub type Notation = Text where read_song(it) is not none

// A song that's changed gets a higher `serial` than any other has. The clock isn't used, since it
// can be set back.
pub data Entry { name: Name, notation: Notation, serial: Int }
Entry is Json

pub type Library = Map<SongId, Entry>

pub fn Entry.song(self) -> Song { read_song(@notation) else panic("a Notation can be read") }

// Two tabs may give out one serial at the same moment. Ids settle that in the same way for both.
pub fn latest_first(library: Library) -> List<SongId> {
  claim is_permutation(result, library.keys())
  claim every i in 1..result.size { library[result[i - 1]].serial >= library[result[i]].serial }

  library.keys().sorted_by(id => (library[id].serial, id[..])).reversed()
}

pub fn next_serial(library: Library) -> Int {
  claim every _, entry in library { entry.serial < result }

  (library.map((_, entry) => entry.serial).max() else 0) + 1
}

spec fn is_name_used(library: Library, number: Int) -> Bool {
  any _, entry in library { entry.name == "Song {number}" }
}

pub fn next_name(library: Library) -> Name {
  claim result == "Song {free_number(library)}"

  Name.of("Song {free_number(library)}") else panic("that isn't blank")
}

fn free_number(library: Library) -> Int {
  claim result >= 1 and not is_name_used(library, result)
  claim every lower in 1..result { is_name_used(library, lower) }

  names = Set.of(library.map((_, entry) => entry.name))
  var number = 1
  while names.has("Song {number}") { number += 1 }

  number
}

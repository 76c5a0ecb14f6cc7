// Addresses at which the page's tests open it.
import ./notation { write_song }
import ./sample_bars { short_track }
import ./song { Song }

pub const track_link = "/#{write_song(Song { bar: short_track(), tempo: 120, swing: 50 })}"

// The same sections with only Snare off in the intro, and just Snare 5, and Snare 16 at each end.
pub const snares_link =
  "/#120-50-100_0-111_0_e" + ".0_4_64_c_496e74726f.1_16_0_c_5665727365.2_8_0_c_44726f70"

// A link to a piece with a lead-in of 2 passes and then a cycle of 3. A pass takes 2 seconds.
//
//   Pass          1  2  3  4  5  6  7  8
//   Kick 1        x  x  x  x  x  x  x  x
//   Bell 3, E     x                        after a rest of Kick 1
//   Keys 6, C        x                     an echo of Bell 3
//   Bass 9, F           x        x         every 3rd
//   Hat 16        x        x        x      the 1st of every 3
pub const lead_in_link = "/#120-60-112_0-2_4_r112-21_2_h2-40_5_o33-79_0_o13"

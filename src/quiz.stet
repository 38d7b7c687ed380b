// All that a quiz file says: its script, and how to put that on cassettes.
import ./millis { Millis }
import ./script { Script, Step }

pub type Announcement = Step where it.kind is :say

pub data Quiz {
  script: Script,
  capacity: Millis? = none,       // how much one cassette holds
  opening: Announcement? = none,  // starts every cassette but the first
  closing: Announcement? = none,  // ends every cassette but the last
}

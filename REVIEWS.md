# Reviews

## 2027-01-08, of ed91160

Two bugs, neither in the rules of the chase or the shading. Both were seen in the built site, in Chromium.

### Bugs

**1. On a phone held sideways, drawing can't be scrolled back to its tools, and trying to lays streets.**

- Input: a touch screen of 844 × 390, in the first village. Scroll down, press Draw a village, and flick back up to see the top of the map. Then swipe up the middle of the screen to get back to the tools.
- Right: the tools, Undo and Play in this village stay within reach, and getting to them leaves the village alone. README.md also says that a chase needs the whole map in view.
- Seen: the map is 583 pixels tall and fills the screen. The swipe doesn't scroll. It lays A3-A4 and C3-C4, and saves that as the last drawing, while Undo is off the screen. Further swipes lay more. Two fingers don't scroll either. The only swipe that did was in the 8-pixel margin at the right. At 667 × 375 the map doesn't fit either, and swipes do the same.

**2. The computer's baker can stand at a shut gate for all 60 turns, though there's an open way round and the goose can't reach him.**

- Input: play as Goose in HGNOTAfxBBBBRFEEEAQBAAAAAAAAAAAQ, and step west and east in turn. The goose is cut off on E5-E6. The baker starts on A1, the gate A1-B2 is shut, and the way round to B2 is ten streets.
- Right: he walks round and wins, since nothing can stop him. Par is 15. He wins in 15 turns if that gate's street is erased, and in 16 if the goose only waits.
- Seen: he never leaves A1, and it's a draw with five loaves left.
- This is the lesser bug, and was seen only in this drawn village. The last ticket calls him good enough against a goose that paces, but this goose is never in his way.

### For the owner to decide

- As Both, a double click on Wait takes the baker's turn and then the goose's. A held key was mended for doing the same. Undo gives the turn back.
- README.md's open question stands: a lured goose with a choice waits for its player.

### What was tried, and held

- 52 random games as Both, by mouse and by touch, in the first village and in random ones, some from the 50th turn on. They had tosses, shuts, honks, Undo and 220 of the page's own moves. In about 1,950 positions the shading, rings, red marks, gates, fed houses and turns matched a separately written model. Tapping at a machine's speed lost some taps, and with 450 ms between them none was lost.
- The ticket's six cases, with shorter waits than five seconds. Also keys, Undo, Start over, a change of sides and an edit during the goose's pause.
- A held Enter, Caps Lock, a double click on a gate, and keys while How to play is open.
- Following the hints, which won right on par in three generated villages.
- 32 drawn villages with up to 72 gates. The longest hold-up in any game was 2.4 seconds.
- Strokes by mouse and finger, one that leaves the map, 131 edits undone, replacing the saved drawing and getting it back, full storage, Back, damaged links, and the site in a folder.

Sound and other browsers weren't tried.

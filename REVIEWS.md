# Reviews

## 2027-01-08, of 2d32b85

A second review of the same code, which looked where the one below didn't. It found three small bugs, none in the rules of the chase or the shading. All three were seen in the built site, in Chromium. The two bugs below are still open.

### Bugs

**1. In the last turns, a hint leads the baker into a catch when a toss would force a draw.**

- Input: as Both in the first village, both wait 54 times. He goes C1, D1 and waits twice, while the goose goes B4, B3, C2, D2. At 58 of 60, press Hint.
- Right: toss to C1 or C2. Those are his only moves that the page doesn't mark in red. After a toss to C2, the goose's last two turns go on a step and the meal, and it's a draw.
- Seen: "No win found from here. Wait, or undo.", with Wait marked in red. Following both sides' hints, he's caught on the goose's 60th turn.
- It isn't the only such position. In `stet eval`, the computer's choice for the baker, which such a hint gives, did the same in 9 of about 2,900 random positions from his last three turns. I didn't see the computer lose a whole game that way.

**2. With reduced motion, "HONK!" never fades, and hides the gates north of the goose.**

- Input: have the system ask for reduced motion. As Both in MVafXHWRBUFWRhVFTUQFFcWYAkQUkREU, he waits, and the goose honks B4-C4.
- Right: the bubble goes after a moment, as it does otherwise, so that the baker can see how the gates stand while he chooses.
- Seen: 17 seconds later it still covers nearly all of the shut gate C3-D4, and half of the open one at C4-D4. It goes only once he has moved.

**3. After playing as Goose, each edit of a drawing can ring the doorbell, for a delivery that isn't on the map.**

- Input: in OVafXHDRBUFWRhVFSUQFFUVYAkQUkREU, where a house is a step from the bakery, press Goose and then Draw a village. Lay D1-D2, and a second later D1-E1.
- Right: silence. The map shows the baker at the bakery and no house fed, and nobody is playing.
- Seen: the doorbell's two notes play after each edit. Play in this village then shows him already at that house, at 1 of 60. I counted the notes as the page started them, and didn't listen.

### For the owner to decide

- Press Hint and then Toss, in a new game in the first village. The status still says "Hint: Step southeast.", and not how to toss or cancel. Pressing the ring to the southeast then spends the crust.
- With many gates, a hint can miss a sure win. In HQJIEUeEQToSsZqQUZIxzAVlnmWhJQCB, with 24 gates, the goose has no street at all. Par is "–" and the first hint says "No win found from here", yet following the hints wins in 10 turns. README.md does call the search limited.
- The keys go by letter, though How to play says that they "step the way that they lie from S". On a French keyboard the key northwest of S steps southwest, on a German one the key southwest of S does nothing, and with a Russian layout S doesn't wait.
- New village took about 0.6 seconds as a rule, and 3.9 at worst, in 150 presses on a desktop machine.

### What was tried, and held

- In Chromium:
  - The notes of a shut, a honk, a delivery and a win. Mute, also after a reload and from another tab.
  - The saved drawing after Back to a page that the browser had kept alive. Drawing with storage blocked. Copy link after a gate is shut, links with other parameters or bad escapes, and /index.html.
  - The order of Tab, and stepping, tossing and undoing by keyboard alone. Forced colors, where the drawing dots and the hint's glow vanish but the rings and the hint's words remain.
  - Every ring and Honk tag on the goose's first turn in 20 generated villages with all gates shut, at four widths from 320 pixels. None was under another. The end card at four widths, and a double tap on the winning ring.
- In `stet eval`:
  - 390 games of the computer's baker in generated villages, against random, pacing, waiting and chasing geese. He never passed up a winning step, nor allowed a catch on the next move that he could have put off.
  - The computer's goose caught a waiting baker in all 92 drawn villages where it could reach him. In about 450 positions with the baker trapped, it took the quickest catch.
  - Following the hints won in every one of about 140 villages with the goose walled off, and in all 39 games that were still going after a few random moves.

Other browsers, a real phone and a screen reader weren't tried.

## 2027-01-08, of ed91160

Two bugs, neither in the rules of the chase or the shading. Both were seen in the built site, in Chromium.

### Bugs

**1. On a phone held sideways, drawing can't be scrolled back to its tools, and trying to lays streets.**

- Input: a touch screen of 844 × 390, in the first village. Scroll down, press Draw a village, and flick back up to see the top of the map. Then swipe up the middle of the screen to get back to the tools.
- Right: the tools, Undo and Play in this village stay within reach, and getting to them leaves the village alone. README.md also says that a chase needs the whole map in view.
- Seen: the map is 583 pixels tall and fills the screen. The swipe doesn't scroll. It lays A3-A4 and C3-C4, and saves that as the last drawing, while Undo is off the screen. Further swipes lay more. Two fingers don't scroll either. The only swipe that did was in the 8-pixel margin at the right. At 667 × 375 the map doesn't fit either, and swipes do the same.

**2. The computer's baker can stand at a shut gate for all 60 turns, though there's an open way round and the goose can't reach him.**

- Input: play as Goose in HGNOTAfxBBBBRFEEEAQBAAAAAAAAAAAQ, and step west and east in turn. The goose is cut off on E5-E6. The baker starts on A1, the gate A1-B2 is shut, and the way round to B2 is ten streets.
- Right: he walks round and wins, since nothing can stop him. Par is 15. He wins in 15 turns if that gate's street is erased, and in 16 if the goose only waits.
- Seen: he never leaves A1, and it's a draw with five loaves left.
- This is the lesser bug, and was seen only in this drawn village. The last ticket calls him good enough against a goose that paces, but this goose is never in his way.

### For the owner to decide

- As Both, a double click on Wait takes the baker's turn and then the goose's. A held key was mended for doing the same. Undo gives the turn back.
- README.md's open question stands: a lured goose with a choice waits for its player.

### What was tried, and held

- 52 random games as Both, by mouse and by touch, in the first village and in random ones, some from the 50th turn on. They had tosses, shuts, honks, Undo and 220 of the page's own moves. In about 1,950 positions the shading, rings, red marks, gates, fed houses and turns matched a separately written model. Tapping at a machine's speed lost some taps, and with 450 ms between them none was lost.
- The ticket's six cases, with shorter waits than five seconds. Also keys, Undo, Start over, a change of sides and an edit during the goose's pause.
- A held Enter, Caps Lock, a double click on a gate, and keys while How to play is open.
- Following the hints, which won right on par in three generated villages.
- 32 drawn villages with up to 72 gates. The longest hold-up in any game was 2.4 seconds.
- Strokes by mouse and finger, one that leaves the map, 131 edits undone, replacing the saved drawing and getting it back, full storage, Back, damaged links, and the site in a folder.

Sound and other browsers weren't tried.

# The Goose and the Baker

This is a chase through village lanes, played on a web page. The baker has five loaves to deliver, and the goose only has to catch him. He shuts gates to keep his escape loops, and it honks them open. After every move the page solves the chase, and shades the corners that have become traps. You can play either side against the computer, or both with a friend, and you can draw your own village.

## Starting it

You need Stet, and Node 22.15 or later. Run this in the project's folder, and open http://127.0.0.1:8080.

    stet run --watch

Stet's pages are experimental, and this one has been tried only in Chromium.

## A first few moves

The page opens in Long Bramblethorpe, with you as the baker. Each ring on the map is a move that you can make. The six purple corners are traps.

1. Press the ring to his southeast. He steps there, and the page says "The goose went southwest." Nine corners are now traps.
2. Press the ring to his southeast again. The page says "The baker went southeast and fed the blue house.", and four loaves are left in the basket. The goose goes west, and the ring for the way back is red, since it would catch him there.
3. Press Hint. The page says "Hint: Step southeast.", and that ring glows.

If you keep following the hints, he wins in 20 turns, right on par.

## The rules

### The chase

- The baker starts at the bakery and moves first, and the goose starts at the pond. On a turn, each steps along one street to the next corner, or waits.
- Each house takes exactly one loaf, when he first reaches it. He wins as soon as he delivers the fifth.
- The goose wins by stepping onto his corner. He can't walk into it.
- Nobody passes a shut gate. The baker may shut a gate behind him as he goes through, but can't open one. The goose may spend a turn honking any one gate open, however far away.
- Each side has 60 turns, and every kind of move uses one. If the goose's 60th ends without a winner, the bread has gone cold and it's a draw.

### The crust

- The baker has one crust in each chase. He may spend a turn tossing it one or two streets, by a way with no shut gate. It may pass over the goose, but can't land on either of them. It stays there until it's eaten, and never feeds a house.
- The goose is lured whenever it could walk to the tossed crust. It can't then wait or honk. It has to step along a shortest way there, or catch a baker who's a step away. If it starts its turn on the crust it can only eat, and after that it's free.

### Traps

- A corner is shaded just when the goose could force a catch with the baker on it, in the turns that it has left. Its number is the fewest turns that the goose would need.
- A move of the baker's is red just when the goose could then force a catch in time. The goose's moves are never red.
- Both are worked out "with the gates as they stand", which means that nobody shuts a gate, honks or tosses from then on. So a gate or a toss may save him from a shaded corner, and a honk may trap him on a clear one.

## The controls

- Press a ring to step, or press Wait. Press a gate to go through and shut it, or to honk it open. Press Toss and then a ring to toss the crust. "How to play" lists the keys.
- **Undo** goes back to just before the last move that a person chose, with the gates, loaves, crust and turns as they were.
- **Hint** suggests a move. Its search is limited, so it can miss a win.
- **New village** makes up a map on which the computer's goose can be beaten.
- **Draw a village** lets you lay streets, hang gates and move the houses, the bakery and the pond. Each edit clears the shading and works it out again.
- Editing the village or changing sides starts the chase over.
- The address holds the whole map, so a link shares it and a reload keeps it.

## Fine points

### Shading and turns

- A corner is judged as if the baker had just stepped onto it. On his own turn, the corner that he's on is shaded only if no step saves him.
- A dead end with the last house in it isn't a trap, and nothing is shaded once the chase is over.
- The shading allows for a crust on the ground and the turn that it takes to eat, but not for one in the basket.
- The tally counts the baker's turns. From his 50th until the end, the status counts down the goose's.

### A lured goose

- When a person's lured goose has only one move, the page makes it, after the same pause as the computer's. That includes the meal, and a catch of a baker who stands in its only way. Meanwhile the status says "The goose follows the crust…", and no button or key makes a move. The baker still has his turn in between.
- If it has a choice, of two shortest ways or of a step and a catch, it waits for its player.
- Undo takes back the page's moves along with the computer's, or the page would only make them again.
- The crust is no sure way past a goose that sits on a doorstep, since the baker needs a way round and the time to use it.

### Hints and par

- A hint offers the baker a winning round only if it fits in the turns that he has left, and one with a toss only if it finds none without. If it finds no win, it says so and gives a move that isn't red, which may be a toss, unless all of them are.
- The goose's hints only chase him, so in some villages following them ends in a draw.
- Par is the shortest round without the crust that the search found, so you may beat it. A win after a toss isn't compared with it.
- New village can hold the page up for a second or more. In a drawing with dozens of gates, par can take two seconds, and a hint three.

### The computer's play

- Its goose always chases, unless it's lured.
- Its baker looks less far ahead the longer he goes without a delivery, since a perfect one would just circle a loop. He tosses the crust if that gets him clear out of a trap that he has noticed.
- He ignores the turn limit when he weighs a move, so he can miss a toss that would force a draw.
- Unless he's shying from a trap or racing a lured goose, he takes a clear way to a waiting house, however long. That's an open way that keeps more than a step from the goose, and from each corner where it has started two turns since his last delivery. Failing that he tries an open way past the goose, and only goes to wait at a shut gate if there's none.
- Once the goose waits, he takes it to be sitting there. When he has no clear way left, he plans the rest of his round past it, with the crust if he needs it.
- In 900 generated villages he beat a sitting goose in 99% of games, and one that followed its hints caught him in 60%.

### Drawing and links

- While Draw a village is showing, nobody moves, the chase makes no new sound, and the shading gives the goose all 60 turns. Looking without editing keeps the chase. A move that was due is made once the chase is back, after a whole pause.
- A village with something cut off, or a house behind a shut gate, gets a warning, and can still be played.
- The browser keeps your last drawing, but not a game in progress. Any edit replaces that drawing, and undoing the edit brings it back, unless another tab has saved one since.
- The address changes as soon as the map does, except in a burst, since browsers limit how often it may change. After about 50 changes in 10 seconds, it's up to half a second behind until the burst eases. Each street of a stroke can count as a change.

### Keys, sounds and phones

- The keys go by letter, and are laid out for a QWERTY keyboard.
- T starts a toss and moves the focus to the rings, where Tab and Enter choose one. The keys for steps do nothing meanwhile. Toss again, or Escape, cancels it.
- A button keeps the focus while it can't be pressed, as Wait does through the computer's turn. A held Enter presses it only once.
- "HONK!" shows over the goose for just over a second, at a honk or a catch. With reduced motion it doesn't grow or bounce.
- A draw is silent. A honk on the goose's last turn opens its gate, but isn't heard or shown, since that's how the goose celebrates a catch.
- A gate's tag stands beside it. Where gates crowd both sides, the tag stays on its gate, and on a phone it's only a dot.
- On a phone that's held sideways, the whole map stays in view on the left, and everything else scrolls in a column beside it.

## What is proved

The proofs are about the game itself, and not the screen. They hold for every village and every chase.

- The game keeps each rule under "The chase" and "The crust". Its list of moves has every move that those allow, and no other.
- Every chase ends in exactly one of a delivery of all five loaves, a catch and a draw. Until then, whoever has the turn has a move, and no move makes the other side the winner.
- The shading, its numbers and the red marks are just as "Traps" says. Working them out always finishes, and never crashes.
- The page picks a move for a person just when their goose has the turn, is lured and has only one. That move is allowed, uses one of the goose's turns and none of the baker's, leaves him where he is, and never passes up a catch.
- Undo brings back the whole game as it stood before a person's last move, and it's then for a person to move. Neither playing nor undoing changes the village that the chase began in.
- A hint that has found no win is a move that the baker is allowed, and is red only if all of his moves are.
- Any move that the computer picks is allowed. That the moves it only weighs are allowed is checked as it runs.
- A drawing tool changes just the streets that it's used on. Moving a house, the bakery or the pond changes no street, and moves nothing else but one that it changes places with.

The proofs take two definitions as given. "Force a catch" is in [pursuit.stet](site/src/rules/pursuit.stet), and three tests check it against the game's own moves, with and without a crust. "A shortest way" is in [trail.stet](site/src/rules/trail.stet), and a test checks it against a separate measure of the streets.

## What is only tested

- Tests check that the map and the status show the game as it stands. They read the whole map back and compare it with the proved rules, after each kind of edit, in the middle of a stroke, and through fixed random runs of edits and of moves. That an edit recomputes the shading rests on these tests, and on the shading's never being stored.
- They check that each move has a ring or a button, that each ring, button and key makes the move that it names, and that people get the right pieces and can't move for the computer.
- They check that the page makes a due move once, after the pause, and not while someone is drawing or after the chase has started over. They also check that starting over, changing sides and editing all begin from the village as it was before the chase.
- They check that the computer always comes up with a move and stops at the end, how well it plays, and that its baker takes a clear way.
- They check par, the goose's hints, the hints that have found a win, that a hint owns up when it hasn't, and that the page shows its move.
- They check new villages, links, the address, the saved drawing, which streets a stroke touches, Undo while drawing, and the warning that something is cut off.
- They check the end card, the focus, the layout on phones, where the gates' tags stand, that the crust hides no trap's number, how long a honk shows, and which tune a move gets.

No test listens to the sounds. Nothing checks the colors, or how long the shading may take.

## The code

    stet prove && stet test    # checks the claims and runs the tests, in about ten minutes
    stet release               # checks it all again, and writes the site to site/dist

These folders are in site/src.

- rules/ has the grid, the village, the game, the solver and the shading, with their claims.
- computer/ has both computer players, the searches for a winning round, and the generator.
- map/ draws the SVG picture.
- play/, draw/ and villages/ have the state and the controls for chasing, drawing and choosing a village.

Each file of tests is named for its rule or its module, as play/hints.tests and play/starting_over.tests are. The page tests share the helpers in screen.tests.

The page uses Stet's look, icons, tabs, dialog, toasts, shortcuts and extra/undo. It leaves out extra/zoomable, because a chase needs the whole map in view and dragging already draws streets. It leaves out tooltips too, because the tags on gates have to show on a touch screen.

# The Goose and the Baker

A chase through village lanes. The baker has five loaves to deliver in 60 turns, and the goose only has to catch him. He shuts gates to keep his escape loops, and it honks them open. He has one crust to lure it away. After every move the page solves the chase, and shades the corners that have become traps.

It's written in Stet, whose pages are experimental. It has been tried only in Chromium.

    stet run --watch    # serves it on port 8080, and needs Node 22.15 or later
    stet prove && stet test
    stet release        # writes the site to site/dist

## Playing

- Play the baker or the goose against the computer, or both with a friend. Press a ring to step. Press a gate to go through and shut it, or to honk it open. Press Toss and then a ring to toss the crust. "How to play" lists the keys. They go by letter, and are laid out for a QWERTY keyboard. A button keeps the focus while it can't be pressed, as Wait does through the computer's turn, and a held Enter presses it only once.
- The baker starts each chase with one crust. He may spend a turn tossing it to a corner one or two streets away, by a way with no shut gate. It may pass over the goose, but can't land on either of them. It stays there until it's eaten, and never feeds a house.
- The goose is lured whenever it could walk to the tossed crust. It can't then wait or honk, and has to step along a shortest way there, unless it catches a baker who's a step away. If it starts its turn on the crust it can only eat, and after that it's free.
- When a person's lured goose has only one move, the page makes it, after the same pause as the computer's. That includes the meal, and a catch of a baker who stands in its only way. Meanwhile the status says "The goose follows the crust…", and no button or key makes a move. The baker still has his turn in between. If the goose has a choice, of two shortest ways or of a step and a catch, it waits for its player.
- Undo goes back to the last move that a person chose. It takes back the page's moves since then too, or the page would only make them again.
- Toss again, or Escape, cancels a toss. T also moves the focus to the rings, where Tab and Enter choose one, and the keys for steps do nothing meanwhile.
- Each side has 60 turns, and a step, a shut, a toss, a honk, a meal and a wait each use one. If the goose's 60th ends without a winner, the bread has gone cold and it's a draw. Undo gives turns back, and a toss or a meal too. The tally counts the baker's, and from his 50th until the end the status counts down the goose's.
- The number on a shaded corner is the fewest turns that the goose would need to catch him there. A corner isn't shaded, nor a move red, if the goose hasn't that many left. While you draw, it has all 60. The number counts on a crust that's on the ground, with the turn that it takes to eat, and not on one in the basket.
- A hint offers the baker a winning round only if it fits in the turns that he has left, and one with a toss only if it finds none without. If it finds no win, it gives a move that isn't red, which may be a toss, unless all of them are.
- **New village** makes up a map on which the computer's goose can be beaten. That can hold the page up for a second or more. Par is the shortest round without the crust that a limited search found, so you may beat it. A win after a toss isn't compared with it. In a drawing with dozens of gates, par can take two seconds, and a hint three.
- **Draw a village** lets you lay streets, hang gates and move the houses, while the traps follow. The address holds the whole map, so a link shares it. The browser keeps your last drawing, but not a game in progress. Any edit replaces that drawing, and undoing the edit brings it back, unless another tab has saved one since.
- "HONK!" shows over the goose for just over a second, at a honk or a catch. With reduced motion it doesn't grow or bounce.
- While Draw a village is showing, nobody moves, and the chase makes no new sound. A move that was due is made once the chase is back, after a whole pause. Looking without editing keeps the chase.
- On a phone that's held sideways, the whole map stays in view on the left, and everything else scrolls in a column beside it.
- The address changes with the map, so a reload keeps the map however soon it comes. The exception is a burst, since browsers limit how often an address may change. After about 50 changes in 10 seconds, the address is up to half a second behind until the burst eases. Each street of a stroke can count as a change.

## The rules that it keeps

The proofs are about the game itself. Three things that the rules below share aren't proved:

- **The screen.** That the map and the status show the game as it stands, and that each ring, button and key makes the move that it names, is only tested.
- **Who plays whom.** That Baker, Goose and Both give people the right pieces, and the computer the rest, is only tested.
- **Safety.** The shading and the red marks suppose that nobody shuts a gate, honks or tosses from then on. So a honk may still trap the baker on a clear corner, and a gate or the crust may save him from a shaded one.

| Rule | Proved | Also only tested |
|-|-|-|
| Nobody passes a shut gate. | A piece moves one street at a time, and never through a shut gate. A gate changes only when the baker shuts it behind him, or the goose spends its turn honking. | |
| Each house accepts exactly one loaf. | A loaf leaves the basket just when he first reaches a house, and the basket always has one for each house that's still waiting. | |
| Each turn of a lured goose takes it one step nearer the crust, eats it or catches the baker, and it always has such a move. | All of that. It's lured just when it could walk to the crust. It may take any shortest way, or catch a baker who's a step off, but on the crust it can only eat. | |
| Each move that the page makes for a person's goose uses exactly one of its turns. The page never moves a person's baker, or a person's goose that isn't lured. | The page picks a move for a person's goose just when it has the turn, is lured and has only one. That move is allowed, uses one of the goose's turns and none of the baker's, leaves him where he is, and never passes up a catch. | That the page then makes that move and no other, once, after the pause, and not if the chase has started over. That no ring, button or key makes a move meanwhile. |
| The baker has one crust, which goes one or two streets and never feeds a house. | All of that. It starts in the basket. He may toss it to any corner within two streets, by a way with no shut gate, apart from his own and the goose's. Nobody moves as he does. It stays put until it's eaten, and never goes back in the basket. | That it hides no trap's number. |
| A corner is shaded just when the goose could force a catch with the baker on it, in the turns that it has left. | In any village and game, all such corners are shaded and no others, each with the fewest turns. Nothing is shaded once the chase is over. Working it out always finishes, and never crashes. | |
| A move into a trap is marked in red. | A move of the baker's counts as red just when the goose could then force a catch in time, with the gates and the crust as he leaves them. None of the goose's does. | |
| A hint that has found no win is red only if all of the baker's moves are. | All of that, with tosses counted among his moves. Such a hint is always a move that he's allowed. | That a hint owns up when it has found no win, and that the page shows its move. |
| Editing a street clears and recomputes all shading. | Only what an edit changes. A tool changes just the streets that it's used on. Moving a house, the bakery or the pond changes no street, and moves nothing else but one that it changes places with. | The rule itself. The shading is never stored, but worked out from the game on show. Also which streets a stroke touches, and Undo while drawing. |
| No move is made while Draw a village is showing. | Nothing. | The rule itself, for the computer, the page and the keys, with and without an edit. Only a move makes a sound, but no test listens. |
| They take turns, from the bakery and the pond. | The baker starts at the bakery with five loaves and the first move, and the goose at the pond. The game's list of moves has every step, shut, toss, honk, meal and wait that the rules allow, and no others. | That each move that a person can choose has a ring or a button, and that a person can't move for the computer. |
| The baker must deliver five loaves, and the goose only has to catch him. | The goose has won just when they share a corner, and the baker just when every house is fed. They can't both win, and no move makes the other side the winner. | |
| Every chase ends in exactly one of a delivery of all five loaves, a catch or a draw, and nobody gets a 61st turn. | Each move uses one of the mover's 60 turns. It's a draw just when the goose has had its 60th and nobody has won. Until the end, whoever is to move has a turn left and a move to make, and after it no move is allowed. | That the computer stops, and that a draw has no tune. |
| Undo takes back the last move that a person chose, and those that the computer and the page have made since. | The whole game comes back as it stood before that move, with its gates, loaves, crust and turns, and it's then for a person to move. Neither playing nor undoing changes the village that the chase began in. | That starting over, changing sides and editing all begin from that village. |

To test the screen, page tests read the whole map back and compare it with the proved rules: its shading, streets, gates, houses, pond, crust and pieces. They do that in villages that fill the grid, after each kind of edit, in the middle of a stroke, and at each step of fixed random runs of edits and of moves.

The proofs take two definitions as given. "Force a catch" is in [pursuit.stet](site/src/rules/pursuit.stet), and three tests check it against the game's own moves, with and without a crust. One plays random games out three turns deep. Another visits every position of a nine-corner village, and sees that its shading follows from the shading a move later. The third plays that village's last seven turns out to the end. "A shortest way" is in [trail.stet](site/src/rules/trail.stet), and a test checks it against a separate measure of the streets.

Any move that the computer picks is proved to be allowed, and those that it weighs are checked as it runs. That it always comes up with a move, how well it plays, and that its baker takes a clear way, are only tested. So are the hints that have found a win, the goose's hints, par, the end card, where the gates' tags stand, how long a honk shows, the layout on phones, new villages, links, the address, the focus, the saved drawing and the warning that something is cut off. Nothing checks how the sounds sound, the colors, or how long the shading may take.

## Where the brief was silent

- The baker moves first. Anyone but a lured goose may wait, since a baker who has shut himself in has no step. He can't open a gate, or walk into the goose.
- A honk opens any one gate, however far away.
- A corner is judged as if the baker had just stepped onto it. On his own turn, the corner that he's on is shaded only if no step saves him.
- "With the gates as they stand" means that nobody shuts a gate, honks or tosses from then on. So a gate may save him from a shaded corner, and a honk may trap him on a clear one.
- The fifth loaf wins at once, and the solver knows it. A dead end with the last house in it isn't a trap.
- The crust is no sure way past a goose that sits on a doorstep, since it takes a way round and the time to use it. The computer's goose always chases, unless it's lured.
- A draw is silent. A honk on the goose's last turn opens its gate, but isn't heard or shown over the map, since that's how the goose celebrates a catch.
- The computer's baker looks less far ahead the longer he goes without a delivery. A perfect one would just circle a loop. He tosses the crust if that gets him clear out of a trap that he has noticed. Once the goose waits, he takes it to be sitting there, and when he has no clear way left he plans the rest of his round past it, with the crust if he needs it. In 900 generated villages he beat a sitting goose in 99% of games, and one that followed its hints caught him in 60%. The goose's hints only chase him, so in some villages following them ends in a draw.
- Unless he's shying from a trap or racing a lured goose, the computer's baker takes a clear way to a waiting house, however long. That's an open way that keeps more than a step from the goose, and from each corner where it has started two turns since his last delivery. Failing that he tries an open way past the goose, and only goes to wait at a shut gate if there's none.
- A gate's tag stands beside it. Where gates crowd both sides, the tag stays on its gate, and on a phone it's only a dot.
- Editing the village or changing sides starts the chase over. A village with something cut off, or a house behind a shut gate, gets a warning, and can still be played.

## The code

| In site/src | |
|-|-|
| rules/ | The grid, the village, the game, the ways to the crust, the solver and the shading, with their claims |
| computer/ | Both computer players, the searches for a winning round, and the generator |
| map/ | The SVG picture |
| play/, draw/, villages/ | The state and controls for chasing, drawing and choosing a village |

It uses Stet's look, icons, tabs, dialog, toasts, shortcuts and extra/undo. It leaves out extra/zoomable, because a chase needs the whole map in view and dragging already draws streets. It leaves out tooltips too, because the tags on gates have to show on a touch screen.

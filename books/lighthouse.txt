THE DARK LIGHTHOUSE
A very short gamebook, with a few mistakes left in.

== 1 The Harbor
@start
The lighthouse has gone dark, and the ferry is due at midnight.
-> 2 Row out to the rock
-> 3 Take the cliff path
-> 12 Go back to bed

== 2 The Rock
The door hangs open. Stairs wind up, and a hatch leads down.
-> 4 Climb the stairs
-> 5 Lift the hatch

== 3 The Cliff Path
Fog rolls in. There's driftwood here, and a track over the marsh.
-> 11 Build a bonfire
-> 6 Follow the track
-> 1 Turn back

== 4 The Lamp Room
The wick is dry, and the wind tugs at your matches.
-> 10 If you roll a 4 or more
-> 2 If you don't

== 5 The Cellar
Something drips.

== 6 The Marsh
The track sinks behind you.
-> 7 Wade on

== 7 The Reeds
Every reed looks like the last.
-> 8 Follow the lantern

== 8 The Lantern
It drifts away as you come near.
-> 7 Turn back

== 9 The Keeper
He presses a can of oil into your hands.
-> 4 Hurry upstairs

== 10 The Light Returns
The beam sweeps the bay, and the ferry turns for home.
@ending

== 11 The Bonfire
The ferry runs gently aground on the sand.
@ending

== 12 Morning
You sleep well. The town never speaks to you again.
@ending

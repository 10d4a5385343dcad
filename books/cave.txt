== 1 The Cave
@start
Two tunnels lead into the dark.
-> 2 Go left
-> 3 Go right

== 2 Daylight
@ending

== 3 The Maze
-> 3 Keep walking

== 4 The Treasure
-> 2 Carry it out

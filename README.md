# savemerge
Merges the puzzle progress that a player made offline on two devices into one save, and explains
each adjustment. It's a library for a C++ server.

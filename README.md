# harborlines
Tells a small chart plotter which strings of lobster traps a new string would cross.

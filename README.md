# provoke

Runs a game's scripted threads under random priorities with a few planned reversals, and reduces
each failure to a short schedule that can be replayed.

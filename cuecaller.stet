// Calls standbys and go signals for a kabuki stage's revolve, lifts and curtains.

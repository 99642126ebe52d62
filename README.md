# Fair Turns in the Studio

Replays a term of practice room requests through an older Python queue and its replacement.

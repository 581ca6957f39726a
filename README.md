# packedzones
A compact table of time zones' clock changes, which is queried in place.

# evenbeats
A Stet package that spreads hits over a cycle as evenly as whole steps allow.

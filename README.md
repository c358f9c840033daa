# Tortoises Have Right of Way

A delivery race for the terminal, where you lure slow tortoises onto crossings to close the road just as your rival arrives.

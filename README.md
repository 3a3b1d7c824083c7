# Wear along a logging rope

An HTTP service that maps every haul onto the stretches of wire rope that bent under load, following the rope as it is trimmed and reversed.

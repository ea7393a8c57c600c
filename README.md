# The Leg That Loses Things

An HTTP service on Postgres that compares losses across overlapping shipping routes, to find the depot or carrier responsible.

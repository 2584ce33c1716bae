# Blind Molecule Shape Challenge

An HTTP service that seals predicted shapes of small molecules, and scores them against withheld
measurements.

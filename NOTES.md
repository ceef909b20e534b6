# Notes

## Open questions
- SPEC.md asks for separation "on every tick", and says nothing of the time between ticks. So that no drone can slip through another unseen, a show is refused if a drone could cover more than half the separation in one tick. Should the full separation hold between ticks too?
- SPEC.md doesn't say which "speed limits" there are. A show has three: overall speed, climb and descent. Should acceleration be limited too? Drones ease in and out of every move, but nothing checks by how much.

## Rules that must always hold
1. In an accepted show, no two drones are ever closer than the separation, on any tick.
2. In an accepted show, no drone breaks a speed limit or goes below the ground, on any tick.
3. While a picture is held, each of its points has exactly one drone, in its color, and every other drone is dark.
4. A show is accepted on the evidence of its packed flight files alone, and flight files are written only for an accepted show.
5. A flight plays back exactly on the curves that were packed, with no drift, however long it is.
6. Every transition that couldn't be solved is named in the report.
7. A damaged flight file is refused, and never crashes the reader.

# Notes

## Open questions
None.

## Rules that must always hold
1. In an accepted show, no two drones are closer than the separation on any tick, and none collide between ticks.
2. In an accepted show, no drone, lit or dark, breaks a speed limit or is below the ground, outside the fence or above the ceiling on any tick, and one that's below the floor has exactly some pad's x and y. A place exactly on a limit keeps it.
3. In an accepted show, every drone starts and ends dark on a pad. While a picture is held, each of its points has exactly one drone, in its color, and every other drone is dark. A drone that's dark at both ends of a transition is dark all through it.
4. A show is accepted on the evidence of its packed flight files alone, and flight files are written only for an accepted show.
5. A flight plays back exactly on the curves that were packed, with no drift, however long it is.
6. Every transition that couldn't be solved is named in the report, and every fault that's reported is real, at its tick and for its drones.
7. A damaged flight file is refused, and never crashes the reader.
8. Each flight of a long, crowded show fits in a few kilobytes: 4 KB for 300 drones and 30 pictures in 15 minutes, within the limit that README.md gives. No show is refused for its size.
9. If a report says "fly N would be enough", that transition is solved when it's given that time. One that's solved with no `fly` is advised to take no longer than it does then, and is solved with any `fly` that's at least that long.
10. From a second after a transition starts to a second before it ends, every drone shows that transition's travel color, if it has one, except those that rule 3 keeps dark. `travel` changes nothing else: every path, every time, the other transitions' lights and the report are as they would be without it.
11. Every picture is wholly in its view, or `plan` says that it isn't.

## Other rules
- In the landing, a drone may take any pad.
- The spares' wall is four separations behind the picture, and doesn't fit if any of it is below the floor, even over a pad. Spares that wait elsewhere keep two separations from the picture, or as little as one if they must, and may be in front of it.
- In a transition with no travel color, lit drones dim to 40%. A drone that becomes a spare takes a second to fade out, and one that joins the next picture lights up on its way.
- Formations swell only when there's time for it, and the drones may then pause for under 4 s after the trip. In an area, a formation moves away from the edges to swell, and swells less along an axis that has no room.
- With a floor, the whole fleet climbs to it together and stops before it sets off, and it lands in the same way. No drone goes below it in between.
- Drones that arrive early wait dimmed, or in the travel color.
- Even in an area, a transition that needs more than 600 s is told "it may need N s", and not that the area is too tight.
- Places are whole millimeters, so a drone that starts or ends on a slanted side of the fence may get a detour. A point in a needle-sharp corner may be out of reach, by 0.001 m.
- Spare time doesn't raise the budget of the search for delays and detours, so a crowded transition with a long `fly` is likelier to swell.
- The same show always gets the same flights.
- A picture is bad input if it has no points, more points than there are drones, two points closer than the separation, or a point below the floor, even right above a pad.
- Lengths have at most three decimals. A comment takes a whole line, and a picture's name has at most 64 characters.
- The site view is the same size as the other views, and its frame fits the fence and every path.
- A plan removes or replaces a file only if some plan could have given it that very name, whoever wrote it. So `views/picture-07-old.png` goes, and `views/picture-01-sun (copy).png` stays. `check` ignores files with other names.
- The report is written last, so a folder that has one is complete. Commands on one folder wait for each other.
- Of a report's kinds of fault, the three speed limits are one, whose worst fault is the one that's the most times over its limit. The fence, the ceiling and the floor are three. The worst of each has the largest printed amount, and ties go to the earliest tick, then the lowest drone.
- The audience's frame fits a `#000000` point like any other. A fault outside the frame gets part of a ring on the nearest edge, or on the bottom one if it's behind the audience.

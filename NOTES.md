# Notes

## Open questions about the spec
- **Does work close only the painted rails, or their whole sections?** Their whole sections, which is the safer reading. A route is lost if it uses any part of one.
- **What if there's no next signal?** The route runs to the end of the track, and is listed with that end's name. Otherwise bay platforms and departures would be missing from the briefing.
- **Do overlaps past a signal, or flank protection, count?** The spec names neither, so they don't. Routes conflict only when they share a section.
- **Are reversing loops and triangles needed?** The diagram is the usual schematic, in which every train runs east or west, so they can't be drawn.

## Rules that must always hold
1. A route never passes from one branch of a switch directly into the other.
2. Routes that share a section are always listed as conflicting.
3. A signal applies only to trains traveling in the direction it faces.
4. Every route through the station is listed, with the position of every switch on it.
5. A route that runs through the work area is never shown as available.
6. My drawing is never lost or damaged.

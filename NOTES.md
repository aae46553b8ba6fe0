# Notes

## Open questions
- **When do two mods share a file?** Here, when they have the same bytes at the same path. The same
  bytes at another path aren't shared, since copying the other mod couldn't have put them there.
- **How much of a mod makes it installed?** Here, one file of its own. So a mod that the player took
  a single file from counts, and the rest of its files become deletions in the last layer.

## Rules that must always hold
1. Laying the layers over the clean game gives me my folder back, byte for byte, with what I deleted
   still deleted.
2. A mod is never called installed solely on files that it shares with another mod or with the clean
   game.
3. If some order of my mods explains which overwrote which, I get such an order. If none does, I'm
   shown the files that contradict each other.
4. My game, my clean copy and my library are never changed, and a preview writes nothing.
5. What's written goes to a new location, and appears there complete or not at all.

# Notes

## Open questions
1. **Where is the old Python module?** It didn't come with the spec, so python/oldcross.py is a
   stand-in, written from the spec's one sentence about it. Until the real one takes its place, the
   comparison is with that stand-in.
2. **Is the old "diversity limit" the same as the "relatedness limit"?** They're taken to be two.
   The pair limit is on the two plants of a cross. The overall limit is on all the list's parents
   together, since only that stops the same champions from being crossed again and again.
3. **Does giving pollen use up a flower?** It's taken to, so a cross costs each parent one flower.
   That never asks too much of a plant, but may use a good father less than it could be used.
4. **What if the crosses that were asked for can't stay under the overall limit?** The number of
   crosses comes first. The least related list that was found is printed, with a warning.

## Rules that must always hold
1. Two paired plants are in flower together on at least one day.
2. Two paired plants are less related than the limit, and no plant is paired with itself.
3. No plant is in more crosses than it has flowers.
4. No cross is listed twice, even with mother and father reversed.
5. The list never has more crosses than we asked for, and says so when it has fewer or is over the
   overall limit.
6. The old list and the new one are measured in the same way.

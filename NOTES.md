# Notes

## Open questions about the spec
- **Does a wider attempt page the narrower one's towers again?** Here it does, since the phone may
  have missed a page or moved. So a tower with no neighbors is simply tried twice.
- **What does "give up earlier" measure?** Here it's the time since an attempt first found a tower
  full, and not a count of tries, so it compares the same for phones with different cycles.
- **Does an arrival that joins a search late get pages of its own?** Here it doesn't. If the last
  attempt's pages are already out and nobody answers, it ends with that search.
- **Is there data that isn't background data?** Here there is. The priorities are `background`,
  `data` and `voice`, lowest first.

## Rules that must always hold
1. A phone is paged only at its own listening moments.
2. No tower carries more pages in a moment than it has room for.
3. Several arrivals for one phone share one search, at the highest of their priorities.
4. A search goes from the last tower to the neighbors to the area, and widens only after the
   narrower attempt has timed out.
5. Once a phone has answered, none of that search's remaining pages is sent.
6. Under overload, a voice call gets a slot before data does, and background data gives up first.
7. No arrival is forgotten: every search ends, and its end is reported once.

# Notes

## Open questions
- **How wide may a depth range be, and still count as pinned down?** The spec doesn't say. We take
  10 km, and let the analyst change it.
- **Which paths are considered?** We take the direct ray and the head waves, in flat layers. A
  reflection is never first, so none is traced.

## Rules that must always hold
1. Each predicted arrival is the earliest of the paths considered.
2. Each predicted arrival matches a plain ray solver, to ten millionths of its travel time.
3. Every reading is listed exactly once, as used or rejected.
4. An event with fewer than four usable readings is never given a location.
5. No place in the search fits clearly better than the one reported, and the range takes in the
   places that fit almost as well.
6. A depth is never called pinned down when its range is wide or was cut short by the search, or when
   nothing fits the readings.

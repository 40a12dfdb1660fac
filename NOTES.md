# Notes

## Open questions
- SPEC.md names no file format. The program reads CSV with a time, a speed and a direction in each
  row. Does the station export something else?

## Rules that must always hold
1. Petal time, calm time and excluded time add up to the whole period, to the second.
2. A reading counts for as long as it lasted, however often the station was logging.
3. A calm never adds to any direction.
4. Winds just either side of north average to north.
5. Wind that came evenly from all round draws a round rose, whatever the vane and the sectors.
6. A jammed vane draws no petal, and the chart says when it was jammed.
7. All the seasonal roses share one scale, and every petal fits on it.

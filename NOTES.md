# Notes

## Open questions about the spec
- **How few sizes are too few?** We ask for four: three to fit a curve and one to hold back. Two
  sizes are distinct only if the larger is at least a quarter larger.
- **How close is "predicts"?** Within 10% of the stage's peak, or 1% of the whole import's, or
  1 MiB, whichever is most. The last two keep a tiny helper from blocking the forecast.
- **Does a database server count?** Only if the importer starts it. The spec says "every process it
  starts", so room for a PostgreSQL that is already running has to be left by hand.
- **What is an extract's size?** The bytes in its file.

## Rules that must always hold
1. A trial that was stopped at the ceiling is only a lower bound. No curve is fitted to it or passes
   by matching it, and the forecast is never below what it reached.
2. Stages are added together only if they were seen running at the same moment, and stages that
   were seen together are never left out of the top of the range.
3. There's no forecast from too few distinct sizes, or if some stage has no curve that predicts a
   run that the curve wasn't fitted to.
4. We're told that the map fits only if the whole range fits, and that it doesn't only if none of
   the range does.
5. Every process that the importer starts is watched, even one that detaches, and none is left
   running after its trial.
6. A saved trial is never lost, or mixed with those of another importer command.

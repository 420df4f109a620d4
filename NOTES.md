# Notes

## Open questions
- **Should a link stay withheld while the daemon is stopped?** We say no, since nothing would bring
  it back if a household came to need it. A stopping daemon restores every link, and keeps the
  penalties.
- **Can reports from before a restart be trusted?** We say no, since a link may have dropped unheard.
  A link only counts as a way round once this run has heard that it's up, so monitors have to repeat
  their reports. The price is that a restart restores each withheld link for a short while.
- **What if a monitor falls silent?** The spec gives no reporting interval, so its last report stands
  until the daemon restarts.

## Rules that must always hold
1. Nobody is cut off by a withheld link. A link is only withheld while working links that are in use
   join its two ends, and it's restored when they no longer do.
2. Hearing the same thing twice costs a link nothing. Only a drop adds a penalty.
3. A link that stops dropping is back within the fixed limit, however bad it was.
4. A restart neither forgives a penalty nor stops it from fading.
5. No link is left withheld and forgotten, whether the command fails, the disk fills or the power
   goes.
6. A withheld link that stays steady returns by the time that the status gave.

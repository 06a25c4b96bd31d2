# Notes

## Open questions
SPEC.md is a brief, so these were decided here.
- **What happens to a stockpile that's full of segments for sites the ion has left?** Keeping them would leave all but one worker idle. So a site's last requested segment may be discarded. It counts as unused work, and if it's ever needed, the very same segment is simulated again.
- **Does the bound count segments that are still being simulated?** Yes, since each will need a place. The one that the history is waiting for doesn't count, because it's spliced as it arrives.
- **Which distance?** Both the length of the path, and the straight line from its start to its end.

## Rules that must always hold
1. The history has no jumps: each spliced segment starts where the previous one ended.
2. No segment is used twice.
3. Segments from one site are used in the order they were requested, whichever finished first.
4. The current site can always get a worker, even with the stockpile full, so a run never stalls.
5. The stockpile never outgrows its bound.
6. The number of workers, their timing and the stockpile's size never change the history.
7. The report adds up: every hop is one visit, and every simulated segment is either spliced or unused.

# Notes

## Open questions
- May a host make gossip up? The spec says that a story comes only through someone who knows it, so here a host confides only what they have been told. New stories come from the narrator, and from what happens at dinner.
- How long is a night? Here the narrator sets the length of a day, 24 hours unless they say otherwise, and may also bring a night on early.
- Who wins? Here it's every host whose aim is met after the last night, so there may be several winners, or none.

## Rules that must always hold
1. No guest is at two dinners on one night, or at one that they weren't invited to.
2. A guest goes where they like the company best, by how they feel that evening.
3. A story reaches someone only through a person who already knows it.
4. Hearing the same story twice never changes an opinion twice.
5. Overnight, a guest grows cooler toward the friends of their enemies.
6. My rivals can't read my plans or my letters, nor my aim until the season is over.
7. Each night happens once, whole or not at all, and a plan that was accepted isn't lost.

# Notes

## Open questions
None.

## Rules that must always hold
1. No guest is at two dinners on one night, or at one that they weren't invited to.
2. A guest goes where they like the company best, by how they feel that evening.
3. A story reaches someone only through a person who already knows it.
4. Hearing the same story twice never changes an opinion twice.
5. Overnight, a guest grows cooler toward the friends of their enemies.
6. My rivals can't read my plans or my letters. Until the season is over they can't read my aim, nor, unless it's exposed, that a story is invented or that I began it, not even in whether a plan is accepted.
7. Each night happens once, whole or not at all, and a plan that was accepted isn't lost.
8. While a sign-up code is set, nobody gets an account without it.
9. As a season begins, every host's scandal is known to a guest who would repeat it.
10. Exposing a slander gives each guest back what it took from them, once, and never more.
11. No host starts more slanders than their allowance.
12. The first person in a story's `passed_through` really told it to me, and each later one really told it to the person listed just before them.
13. Neighbors quarrel just when, after the gossip, one counts the other an enemy and no guest at the table is a friend to both.
14. A guest who writes that they're cooling toward someone really thinks less of them.
15. A closed account leaves every season.

## Other rules

### Signing up, and names
- The sign-up code is checked before the name and the password, so while one is set, a body that can't be read gets 403 too. Its 12 characters are counted as Unicode code points, spaces included.
- Punctuation is what Unicode calls that, so a symbol such as $, + or an emoji tells two texts or names apart. So does an accent, however it's typed.
- A request has to spell a name exactly, and a story's subject goes by that spelling too.

### A season
- A season needs at least one host. The narrator can't also host it.
- As it begins, each host gets a different aim and hears three stories, helpful ones first, from witnesses who would repeat them at dinner.
- Each host's one scandal has one witness, drawn from all the guests who would repeat it, newcomers included. That guest may later grow fond of the host, and keep it quiet.
- Each day is counted from the night before it, so an outage costs at most one night, and a night that's brought on early is followed by a whole day.
- The narrator may add characters and stories until the season is over, but can name a host in them only once it has begun.
- A town holds 40 guests, and the narrator can add stories until it has 300. Slanders and quarrels count toward those, but aren't stopped by them.

### A night
- A plan is for one night. A host who makes none gives no dinner.
- A plan for tonight with several faults gets a 400 before any 409. So a story that the host hasn't heard gets `unknown_story` even if it's exposed.
- A guest who likes two invitations equally takes that of the host with precedence.
- A confidence that's meant for a guest who stays away isn't told.
- A story doesn't sway its witness, or a host.
- Only the first quarrel at a table makes a story. The angrier of the two is whichever thinks less of the other afterward, or in a tie the one who is earlier in `seats`. Once a guest has insulted another five times, doing it again is no longer news. A quarrel's story can be news to its victim, and sways them like any other.

### Slanders and secrets
- Rule 6 hides what a host planned, confided and invented, but not its effects. What a rival infers from the tables, from letters and prospects, from a confidence that a guest repeats, from a story's `id` or `sway`, from where its `passed_through` ends, or from their own slander going unspent is part of the game.
- A host may denounce their own slander, naming a rival. It isn't upheld, and uses up their judgment on it.
- An exposed slander stays spent, and stays on the desks that had it. A guest cools toward its inventor even if it took nothing from them, and does so for each one that they had heard.

### Leaving
- A finished season counts toward a member's 50 until they leave it.
- A host who leaves before the season begins frees their place. One who leaves later loses tonight's plan and can't return, but stays in the town's talk and in the results, and can still be slandered.
- If the narrator leaves before the season begins, it's deleted. Later it goes on by the clock.
- A closed account leaves its seasons one at a time, just after the 204. That takes under ten seconds wherever leaving them by hand would work, and goes on after a restart. A night that falls meanwhile may still hold its dinner.
